voice,pace
Maya,165
Tom,140
