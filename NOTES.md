# Notes

## Open questions for the owner

- **Does a rare report on a known picture go to an expert?** Yes, since a volunteer may have seen
  something that was missed. The one exception is a report of the very species that an expert has
  already identified the picture as.
- **What about reports made before a species was listed as rare?** They go to an expert too, for as
  long as the species stays on the list. A picture that was already settled keeps its result until
  an expert changes it.
- **Can one trusted volunteer settle a picture alone?** Not by default. A picture needs three
  answers as well as the threshold. A round's `min_answers` can lower that to one.
- **When is a picture returned, and when does it go to an expert?** It's returned until it has been
  through three rounds (a round's `max_rounds`) without being settled.
- **Who counts as one volunteer?** One account. The service can't tell that two accounts are one
  person, so a coordinator approves each before it can label anything.
- **Does it matter that a picture's return says something about it?** A settled picture never comes
  back. So a volunteer who meets an image again in a later round, or compares notes with another,
  learns that it's known or was returned, though not which. Slot numbers also hint at a round's size.
- **Should common species be favoured?** They aren't. Every species starts equally likely, so a
  group that holds nearly all of the species reaches the threshold on little evidence.

## Rules that must always hold

1. Nobody labels a picture twice, in any round, or changes an answer.
2. Nobody sees another's answer before giving their own. An open round's answers are hidden from
   everyone, and whoever may read answers can never label again.
3. A volunteer can't tell which pictures are the known ones.
4. A picture is settled at the narrowest group that reaches the confidence threshold, and never
   below that threshold.
5. Any report of a rare species goes to an expert, however badly it's outvoted.
6. A volunteer's answers are weighed by their record on known pictures, in which each answer counts
   once.
7. No answer is lost, and every picture in a round gets exactly one outcome, even if the server
   crashes while the round closes.

## Other rules that a user would notice

- One round is open or closing at a time, and only a coordinator closes it. It can't open without a
  waiting picture and a known one.
- A known picture is any that's identified as a species, when it's added or later by an expert. The
  least used are mixed in first.
- A volunteer is dealt the least dealt picture that they haven't labelled, and gets the same one
  until they answer or pass. If the round closes first, they may be dealt it in a later one.
- An answer names a species, never a group. A pass uses up one of the picture's places in the round,
  carries no weight, and is as final as an answer.
- Volunteers never see results, or their own record.
- A returned picture keeps its earlier answers, which are weighed by the records as they are at the
  later closing. A settled picture isn't weighed again.
- A round counts toward `max_rounds` only once the picture has `min_answers` answers or passes.
- A picture that would be settled as a rare species, or as a group whose species are all rare, goes
  to an expert, even if nobody named one. If it was settled before the listing, it joins their queue
  and keeps its result until they change it.
- A record has only the answers on pictures that were identified before their round's closing could
  decide them. If an expert corrects such a picture, the records are corrected too.
- Experts can work while a round closes. Each picture is weighed by the records and the rare list as
  they are when its turn comes.
- A suspended or promoted volunteer's answers still count. Accounts can't be deleted.
- No two pictures may have the same `image`, which is compared exactly as it's spelled. A batch with
  one bad picture adds none. Pictures can't be removed, and taxa can't be renamed.
