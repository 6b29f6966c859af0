# Notes

## Open questions for the owner

- **Should a known picture ever come after the fresh ones have run out?** It doesn't, even if it has
  fewer than `min_answers` answers, since it needs none. A returned picture that's short of them
  can, so a newcomer who notices can tell that such a picture isn't a known one. The alternative is
  to treat both alike, but then a newcomer could be left with nothing except known pictures.
- **Does a rare report on a known picture go to an expert?** Yes, since a volunteer may have seen
  something that was missed. The one exception is a report of the very species that an expert has
  already identified the picture as.
- **What about reports made before a species was listed as rare?** They go to an expert too, for as
  long as the species stays on the list. A picture that was already settled keeps its result until
  an expert changes it.
- **Can one trusted volunteer settle a picture alone?** Not by default. A picture needs three
  answers as well as the threshold. A round's `min_answers` can lower that to one.
- **When is a picture returned, and when does it go to an expert?** It's returned until it has been
  through three rounds (a round's `max_rounds`) without being settled.
- **Who counts as one volunteer?** One account. The service can't tell that two accounts are one
  person, so a coordinator approves each before it can label anything.
- **Should a species that stands alone at the top level need stronger answers?** It doesn't, though
  it starts as likely as a whole group. Beside one group of 24, it starts at 50%. Five volunteers
  who give its name to everything then make it 95% sure, if their known pictures were 14 of it and
  20 of one other species. Known pictures of many species guard against that. The alternative is to
  change the chances that records give for species that a volunteer has never been shown.
- **How long must a record be before it can settle a species?** Any length. A short one can't show
  that someone calls every bird by the commonest bird's name. In a simulation with five volunteers
  like that, 24% of the pictures settled as a species were wrong after 20 known pictures each, and
  8% after 100. The alternative is to settle only groups until records reach some length. Mixing in
  more known pictures, of many species, helps today.
- **Who can shut out an admin?** Nobody. A member can only be suspended by someone of a higher role,
  and passwords can't be changed. So an admin who leaves, or whose password is stolen, keeps their
  access. The alternative is a role above admin, given only at startup.
- **Should a group that may be a rare species go to an expert?** Only if one was named, or all of
  its species are rare. If volunteers call both a wildcat and a tabby "tabby", the picture is settled
  as "cats". The alternative is to refer it once the rare species pass some share of the confidence.
- **What if nobody is left to label a returned picture?** With `min_answers` answers, it uses up its
  rounds, even if they bring no new ones, and goes to an expert. With fewer, it keeps its place at
  the head of every round until someone joins or `min_answers` is lowered, and enough of those keep
  newer pictures out. The alternative is to refer those too.

## Rules that must always hold

1. Nobody labels a picture twice, in any round, or changes an answer.
2. Nobody sees another's answer before giving their own. An open round's answers are hidden from
   everyone, and whoever may read answers can never label again.
3. A volunteer can't tell which pictures are the known ones. When, or whether, a picture is dealt to
   a newcomer doesn't show that it's a known one, even if it's being used again.
4. A picture is settled at the narrowest group that reaches the confidence threshold, and never
   below that threshold. Answers that favour no species never settle a picture, unless one top-level
   taxon holds every species.
5. Any report of a rare species goes to an expert, however badly it's outvoted. No identification
   clears a rare report that its expert didn't list or agree with.
6. A volunteer's answers are weighed by their record on known pictures, in which each answer counts
   once.
7. No answer is lost, and every picture in a round gets exactly one outcome, even if the server
   crashes while the round closes.

## Other rules that a user would notice

- One round is open or closing at a time, and only a coordinator closes it. It can't open without a
  waiting picture and a known one.
- A known picture is any that's identified as a species, when it's added or later by an expert. The
  least used are mixed in first, and they may be used again.
- A volunteer is dealt the picture with the fewest places taken that they haven't labelled, and gets
  the same one until they answer or pass. If the round closes first, they may be dealt it in a later
  one.
- A volunteer who comes to a picture that they labelled in an earlier round skips it, and that takes
  one of its places, as if it were fresh. So it may get fewer new answers than a fresh one.
- Skips never keep a returned picture from being dealt once for each answer that it's short of
  `min_answers`, up to `answers_per_picture` times in a round. Earlier passes aren't answers here.
- A picture that's dealt and never answered keeps that place taken until the round closes, even if
  the volunteer is suspended.
- An answer names a species, never a group. A pass uses up one of the picture's places in the round,
  carries no weight, and is as final as an answer.
- Volunteers never see results, or their own record.
- A returned picture keeps its earlier answers, which are weighed by the records as they are at the
  later closing. A settled picture isn't weighed again.
- A round counts toward `max_rounds` only once the picture has `min_answers` answers or passes.
- A picture that would be settled as a rare species, or as a group whose species are all rare, goes
  to an expert, even if nobody named one. If it was settled before the listing, it joins their queue
  and keeps its result until they change it.
- A record has only the answers on pictures that were identified before their round's closing could
  decide them. If an expert corrects such a picture, the records are corrected too.
- Identifying a picture also clears its reports of species that aren't rare, so listing one of those
  later doesn't bring it back to the queue.
- Experts can work while a round closes. Each picture is weighed by the records and the rare list as
  they are when its turn comes.
- A suspended or promoted volunteer's answers still count. Accounts can't be deleted.
- A coordinator or an admin can only promote or suspend those below them, and can't give a role
  above their own.
- No two pictures may have the same `image`, which is compared exactly as it's spelled. A batch with
  one bad picture adds none. Pictures can't be removed, and taxa can't be renamed.
