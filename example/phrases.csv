part,words,when,priority
hello,"Good morning, everyone! Happy {day}!",opening; morning,1
hello,"Wakey wakey, sleepyheads! It's {time}.",opening; morning,1
hello,Good morning!,morning; next,
hello,Good afternoon!,afternoon; next,
hello,Good evening!,evening; next,
hello,Hello there!,next,
hello,"Hooray, it's the weekend!",weekend; next,
hello,It's {time}.,next,
recap,That was {previous}.,,
recap,I do love {previous}!,,
recap,{previous} is back tomorrow.,previous back tomorrow,
recap,There's more {previous} tomorrow at {repeat time}.,,
recap,What a lot of mud!,previous is Puddle Farm,
main,"Up next, it's {next}!",,
main,Here's {next}!,,
main,Now it's time for {next}.,,
main,"Are you ready? Here comes {next}!",,
main,"First it's {next}, and then {then}!",,
main,"{then} is on at {then time}, but first, {next}!",,
main,"Pull on your wellies, we're off to Puddle Farm!",next is Puddle Farm,
main,"Snuggle up for {next}, the last one before bedtime.",last before 19:00,2
main,Last one before bedtime: {next}.,last before 19:00,2
main,That's all for today. We're back tomorrow at {opening time}.,closing,
main,That's it for today!,closing,
main,That's all for now. We'll be back later on.,back later,
goodbye,Enjoy!,next,
goodbye,"Let's go!",next; before 18:00,
goodbye,Are you sitting comfortably?,next,
goodbye,"Night night, sleep tight.",closing; evening,
goodbye,See you tomorrow!,closing; open tomorrow,
goodbye,Have a lovely day!,back later; morning,
