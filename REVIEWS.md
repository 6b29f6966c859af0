# Reviews

## 2027-01-07, of 865dde6

Two bugs, both in how answers are weighed. Each was seen through the built server, on fresh data and
with the default policy.

### Bug 1. With the birds in subgroups, being good at mammals makes up for guessing at birds

- **Input:** The group `mammals` has 4 species. The group `birds` has 5 subgroups, of 4 species each.
  There are 100 known pictures, 15 of each mammal and 2 of each bird, and 1,000 waiting pictures, 50
  of each bird. Five volunteers label the whole round. They name every mammal correctly, and for
  every bird they pick one of the 20 at random.
- **Right answer:** `birds`, or another round, for all but a few that agree by luck. The answers say
  nothing about which bird it is, and each volunteer's 40 known birds show that. README.md says "Each
  group is judged by its own known pictures, so being good at mammals doesn't make up for guessing at
  birds", and doesn't except groups that have subgroups.
- **What it did:** It settled 176 pictures as one species or one subgroup, at 95 to 99%, and **149 of
  those were wrong.** Two more draws gave 152 wrong of 164, and 171 of 199.
- **To compare:** With the 20 birds directly in `birds`, three draws gave 0, 2 and 6 wrong. With the
  subgroups but no known mammals (and `known` 40), they gave 11, 2 and 2.

### Bug 2. A tie between two deer is settled as the one that has no known pictures

- **Input:** The groups are `deer` (roe, sika), `mustelids` (stoat, weasel) and `birds` (10 species).
  The known pictures are 50 roe, 25 stoats and 25 weasels, and the round opens with `known` 100. Five
  volunteers each get every roe right, call 6 of the stoats weasels, and call 6 of the weasels
  stoats. Of one waiting picture, two say roe, two say sika and one passes.
- **Right answer:** `deer`. Volunteers with the same record are evenly split, and SPEC.md has the
  service retreat to a broader group when they disagree. README.md says "a disagreement doesn't
  favour the species that have no known pictures".
- **What it did:** It settled the picture as **sika, at 98%.** With 50 known sika in place of the
  roe, it settled the same answers as **roe, at 98%.**
- **To compare:** With 25 known pictures of each deer, or none of either, it's `deer`. It doesn't take
  any mistakes: with 300 birds on the list, and just 20 known roe that everyone gets right, the tie is
  settled as sika, at 95%.

### For the owner to decide

These may be deliberate, and README.md or NOTES.md names most of them. I tried each, and each could
hurt a user.

1. **`nothing` wins a disagreement.** README.md recommends that species. Put it at the top level,
   beside 40 mammals and 60 birds, and give the volunteers perfect records on 30 known pictures.
   "Fox, fox, nothing, nothing" is settled as nothing at 98%, and "fox, a bird, nothing" at 97%, so
   an animal that half or more of them saw is lost. README.md warns of weak answers, but not of this.
2. **A small majority is taken as near certain.** On that list, with no records, three foxes against
   two of one bird is settled as fox at 99%, and two against one at 97%.
3. **Narrow records mislead.** Three volunteers who have only been shown roe settle a roe at 99%,
   though they may call every deer that. README.md's five who call everything a fox settle it at 95%.
4. **A returned picture can reach an expert with no second look.** Five regulars split 2 to 2, with a
   pass. In rounds 2 and 3 they asked first, so their skips filled its places, and three newcomers got
   204. It was referred as `undecided`.
5. **Idle accounts can block a picture.** Ten accounts took the places on a round's two pictures, and
   were suspended without answering. The other volunteers got 204.
6. **Too few volunteers block newer pictures.** With two of them and `waiting` 1, six rounds all took
   the same picture.
7. **A suspended member's rare report still refers a picture,** against four badgers. This is the
   open question in NOTES.md.
8. **A report can be cleared unseen while its species isn't listed as rare.** Hare was taken off the
   list, an expert identified the picture, and hare was put back. The report didn't return.
9. **A newcomer can tell that a picture isn't a known one,** if it's short of answers and comes after
   the fresh ones have run out.
10. **A misspelled option is ignored.** `/sightings/totals?sinse=…` gives the figures for all time,
    with 200, though an empty `since=` is refused, and so is a misspelled field in a body.
11. **`pending` 0 doesn't make a month final.** January's one sighting went, once a picture from
    23:55 on 31 December was identified.
12. **An admin can't be suspended,** even by another admin.

### What else I tried, and found sound

- 120 random histories of up to eight rounds, against a model of my own, with suspensions,
  corrections, changes to the rare list and kills. It compared the limits on dealing, answers,
  records, the experts' queue, sightings and pages, and each verdict apart from its weights.
- A stranger and each role up to coordinator on 20 requests, repeats with an `Idempotency-Key`, odd
  camera names, times from the year 0 to 9999, empty and bad options, and README.md's examples.
- Sixteen callers at once, with four kills, one of them just after a closing began. No acknowledged
  answer was lost or doubled.
- Data from two older releases (299899f and e1b895b), in the middle of a round of 20,000 pictures.
- A second server on the same data is refused. So is a journal that's cut short after a clean stop.
  One that's cut short after a kill opens with no warning, and without the lost writes. I took that
  as the store library's way, and not as a bug.
- Sizes: the largest round, with 1,000 taxa and 120,000 answers, closed in 8 seconds. With 200,000
  pictures, the totals took under 0.4 seconds, and all of the pages of 1,000 sightings under 7.
