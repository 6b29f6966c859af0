# Notes

## Rules that must always hold

1. Nobody labels a picture twice, in any round, or changes an answer.
2. Nobody sees another's answer before giving their own. An open round's answers are hidden from
   everyone, and whoever may read answers can never label again.
3. A volunteer can't tell which pictures are the known ones. When, or whether, a picture is dealt to
   a newcomer doesn't show that it's a known one, even if it's being used again.
4. A picture is settled at the narrowest group that reaches the confidence threshold, and never
   below that threshold. Answers that favour no species never settle a picture, unless one top-level
   taxon holds every species.
5. Any report of a rare species goes to an expert, however badly it's outvoted, and even if its
   author is suspended. No identification clears a rare report that its expert didn't list or agree
   with.
6. A volunteer's answers are weighed by their record on known pictures, in which each answer counts
   once.
7. No answer is lost, and every picture in a round gets exactly one outcome, even if the server
   crashes while the round closes.
8. Every counted picture is in exactly one sighting, whatever the page size or the order in which
   pictures were added. A picture counts if it has a camera and a time, and it's identified, or it's
   settled and isn't in the experts' queue.
9. Two sightings at one camera, whose taxa are the same or one inside the other, are more than the
   gap apart.
10. A rare species is never sighted unless an expert identified it.
11. No answer helps to settle a picture while the member who gave it is suspended.
12. Suspending someone and letting them back in, while no round is opened or is closing, changes no
    picture's outcome.
13. An even split between volunteers with the same record is never settled for either side, at any
    threshold. No species wins it for standing alone at the top level, for having no known pictures,
    or because the record makes the other answer the likelier mistake.
14. Being right about one kind of picture, or by luck, doesn't make up for a record of guessing at
    another kind, or of giving it all one name.
15. At the default threshold, five volunteers who have given one name to every known picture, twenty
    or more of them outside some taxon, can't settle a picture as that taxon by giving the name
    again.

## Other rules that a user would notice

### Rounds and dealing

- One round is open or closing at a time. It can't open without a waiting picture and a known one.
- A known picture is any that's identified as a species. The least used are mixed in first.
- A volunteer is dealt the picture with the fewest places taken that they haven't labelled, and gets
  the same one until they answer or pass. If they never do, it keeps that place taken until the
  round closes, even if they're suspended, and they may be dealt it in a later round.
- An answer names a species, never a group. A pass uses up one of the picture's places in the round,
  carries no weight, and is as final as an answer.
- Skips never keep a returned picture from being dealt once for each answer that it's short of
  `min_answers`, up to `answers_per_picture` times in a round. Earlier passes aren't answers here,
  and nor are the answers of those who are suspended when the round opens. That number then stands
  for the round. If a release that didn't count skips left the round open, it's worked out at the
  next startup, by who is suspended then.

### Closing

- A returned picture keeps its earlier answers. Experts can work while a round closes, so each
  picture is weighed by the records, the rare list and the suspensions as they are when its turn
  comes.
- A round counts towards `max_rounds` only once the picture has `min_answers` answers or passes, and
  from then on even if it brings no new ones.
- A record has only the answers on pictures that were identified before their round's closing could
  decide them. If an expert corrects such a picture, the records are corrected too.

### Rare species

- A rare report on a known picture goes to an expert too, unless it's of the very species that the
  picture is identified as.
- A picture that would be settled as a rare species, or as a group whose species are all rare, goes
  to an expert, even if nobody named one. A group that only may be a rare species, such as "cats",
  is settled as usual unless a rare one was named.
- Listing a species as rare applies both to earlier reports and to earlier results, for as long as
  it stays on the list. A settled picture that joins the queue keeps its result until an expert
  changes it. Identifying a picture clears all of its reports, rare or not, so a later listing
  doesn't bring those back.

### Members, pictures and sightings

- A coordinator or an admin can only promote or suspend those below them, and can't give a role
  above their own. A promoted volunteer's answers still count, unless they're suspended. Accounts
  can't be deleted, and passwords can't be changed.
- No two pictures may have the same `image`, which is compared exactly as it's spelled. A batch with
  one bad picture adds none. Pictures can't be removed, and taxa can't be renamed.
- A picture that was added with `identified_as` counts as identified by an expert, even if it's of a
  rare species.
- Sightings are worked out for each request, so a closing, a correction or a change to the rare list
  shows at once. One that gains or loses its first picture between two pages may be on both or on
  neither.
- An empty option on the sightings routes is never taken as left out. `camera=` has no sightings,
  and any other gets 400. A `from` that no page could have given gets the first page.
