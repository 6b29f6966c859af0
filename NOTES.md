# Notes

## Open questions for the owner

- **Does a rare report on a known picture go to an expert?** Yes, since a volunteer may have seen
  something that was missed. The one exception is a report of the very species that an expert has
  already identified the picture as.
- **What about reports made before a species was listed as rare?** They go to an expert too, for as
  long as the species stays on the list. A picture that was already settled keeps its result until
  an expert changes it.
- **Can one trusted volunteer settle a picture alone?** Not by default. A picture needs three
  answers as well as the threshold. A round's `min_answers` can lower that to one.
- **When is a picture returned, and when does it go to an expert?** It's returned until it has been
  through three rounds (a round's `max_rounds`) without being settled.
- **Who counts as one volunteer?** One account. The service can't tell that two accounts are one
  person, so a coordinator approves each before it can label anything.
- **Should common species be favoured?** They aren't. Every species starts equally likely, so a
  group that holds nearly all of the species reaches the threshold on little evidence.

## Rules that must always hold

1. Nobody labels a picture twice, in any round, or changes an answer.
2. Nobody sees another's answer before giving their own. An open round's answers are hidden from
   everyone, and whoever may read answers can never label again.
3. A volunteer can't tell which pictures are the known ones.
4. A picture is settled at the narrowest group that reaches the confidence threshold, and never
   below that threshold.
5. Any report of a rare species goes to an expert, however badly it's outvoted.
6. A volunteer's answers are weighed by their record on known pictures, in which each answer counts
   once.
7. No answer is lost, and every picture in a round gets exactly one outcome, even if the server
   crashes while the round closes.
