# Between the Shows Scripts

Writes the short announcements between children's programmes for a week. See SPEC.md.
