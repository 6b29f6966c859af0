# Reviews

## 2027-01-07, of 865dde6

Two bugs, both in how answers are weighed. Each was seen through the built server, on fresh data and
with the default policy.

### Bug 1. With the birds in subgroups, being good at mammals makes up for guessing at birds

- **Input:** The group `mammals` has 4 species. The group `birds` has 5 subgroups, of 4 species each.
  There are 100 known pictures, 15 of each mammal and 2 of each bird, and 1,000 waiting pictures, 50
  of each bird. Five volunteers label the whole round. They name every mammal correctly, and for
  every bird they pick one of the 20 at random.
- **Right answer:** `birds`, or another round, for all but a few that agree by luck. The answers say
  nothing about which bird it is, and each volunteer's 40 known birds show that. README.md says "Each
  group is judged by its own known pictures, so being good at mammals doesn't make up for guessing at
  birds", and doesn't except groups that have subgroups.
- **What it did:** It settled 176 pictures as one species or one subgroup, at 95 to 99%, and **149 of
  those were wrong.** Two more draws gave 152 wrong of 164, and 171 of 199.
- **To compare:** With the 20 birds directly in `birds`, three draws gave 0, 2 and 6 wrong. With the
  subgroups but no known mammals (and `known` 40), they gave 11, 2 and 2.

### Bug 2. A tie between two deer is settled as the one that has no known pictures

- **Input:** The groups are `deer` (roe, sika), `mustelids` (stoat, weasel) and `birds` (10 species).
  The known pictures are 50 roe, 25 stoats and 25 weasels, and the round opens with `known` 100. Five
  volunteers each get every roe right, call 6 of the stoats weasels, and call 6 of the weasels
  stoats. Of one waiting picture, two say roe, two say sika and one passes.
- **Right answer:** `deer`. Volunteers with the same record are evenly split, and SPEC.md has the
  service retreat to a broader group when they disagree. README.md says "a disagreement doesn't
  favour the species that have no known pictures".
- **What it did:** It settled the picture as **sika, at 98%.** With 50 known sika in place of the
  roe, it settled the same answers as **roe, at 98%.**
- **To compare:** With 25 known pictures of each deer, or none of either, it's `deer`. It doesn't take
  any mistakes: with 300 birds on the list, and just 20 known roe that everyone gets right, the tie is
  settled as sika, at 95%.

### For the owner to decide

These may be deliberate, and README.md or NOTES.md names most of them. I tried each, and each could
hurt a user.

1. **`nothing` wins a disagreement.** README.md recommends that species. Put it at the top level,
   beside 40 mammals and 60 birds, and give the volunteers perfect records on 30 known pictures.
   "Fox, fox, nothing, nothing" is settled as nothing at 98%, and "fox, a bird, nothing" at 97%, so
   an animal that half or more of them saw is lost. README.md warns of weak answers, but not of this.
2. **A small majority is taken as near certain.** On that list, with no records, three foxes against
   two of one bird is settled as fox at 99%, and two against one at 97%.
3. **Narrow records mislead.** Three volunteers who have only been shown roe settle a roe at 99%,
   though they may call every deer that. README.md's five who call everything a fox settle it at 95%.
4. **A returned picture can reach an expert with no second look.** Five regulars split 2 to 2, with a
   pass. In rounds 2 and 3 they asked first, so their skips filled its places, and three newcomers got
   204. It was referred as `undecided`.
5. **Idle accounts can block a picture.** Ten accounts took the places on a round's two pictures, and
   were suspended without answering. The other volunteers got 204.
6. **Too few volunteers block newer pictures.** With two of them and `waiting` 1, six rounds all took
   the same picture.
7. **A suspended member's rare report still refers a picture,** against four badgers. This is the
   open question in NOTES.md.
8. **A report can be cleared unseen while its species isn't listed as rare.** Hare was taken off the
   list, an expert identified the picture, and hare was put back. The report didn't return.
9. **A newcomer can tell that a picture isn't a known one,** if it's short of answers and comes after
   the fresh ones have run out.
10. **A misspelled option is ignored.** `/sightings/totals?sinse=…` gives the figures for all time,
    with 200, though an empty `since=` is refused, and so is a misspelled field in a body.
11. **`pending` 0 doesn't make a month final.** January's one sighting went, once a picture from
    23:55 on 31 December was identified.
12. **An admin can't be suspended,** even by another admin.

### What else I tried, and found sound

- 120 random histories of up to eight rounds, against a model of my own, with suspensions,
  corrections, changes to the rare list and kills. It compared the limits on dealing, answers,
  records, the experts' queue, sightings and pages, and each verdict apart from its weights.
- A stranger and each role up to coordinator on 20 requests, repeats with an `Idempotency-Key`, odd
  camera names, times from the year 0 to 9999, empty and bad options, and README.md's examples.
- Sixteen callers at once, with four kills, one of them just after a closing began. No acknowledged
  answer was lost or doubled.
- Data from two older releases (299899f and e1b895b), in the middle of a round of 20,000 pictures.
- A second server on the same data is refused. So is a journal that's cut short after a clean stop.
  One that's cut short after a kill opens with no warning, and without the lost writes. I took that
  as the store library's way, and not as a bug.
- Sizes: the largest round, with 1,000 taxa and 120,000 answers, closed in 8 seconds. With 200,000
  pictures, the totals took under 0.4 seconds, and all of the pages of 1,000 sightings under 7.

## 2027-01-07, a second review, of 501e5f5

The code is the same, so bugs 1 and 2 are still open. There are three more, each seen through the
built server. Bugs 3 and 4 start on fresh data, with the default policy and with every known picture
in the round. Their lists have no subgroups.

### Bug 3. Answers given at random settle a third of the pictures as a group, and half of those wrongly

- **Input:** There are two groups, say `mammals` and `birds`, of 25 species each. There are 100 known
  pictures, 2 of each species, and 1,000 waiting pictures, 20 of each. Five volunteers label the whole
  round, and for every picture they pick one of the 50 species at random.
- **Right answer:** Another round, for all or nearly all. The answers don't depend on the picture, and
  each record shows that: 1 to 4 right out of 100. SPEC.md weighs answers by those records, and rule 4
  says "Answers that favour no species never settle a picture".
- **What it did:** It settled 342 pictures as a group, at 95 to 99%, and **180 of those were the wrong
  group.** Two more draws gave 162 wrong of 316, and 183 of 367.
- **To compare:** With 200 known pictures, 125 to 145 were wrong. With 500 it was 26 to 29, and with
  1,000 it was 0 to 2. With about 100 known pictures, three groups of 33 gave 147 to 160 wrong, and
  five groups of 10 gave 16 to 23.
- **It doesn't take luck.** Let the groups have 20 species each, and let the known pictures be 4 of
  each mammal and 1 of each bird. Five volunteers call everything a fox, including all 20 known birds.
  One waiting picture of each species was added, and **all 20 birds were settled as `mammals`, at
  99%.** Three such volunteers made it 96%. README.md says "someone who calls everything a fox counts
  for little".

### Bug 4. If most known pictures are empty, those who call everything `nothing` erase every animal

- **Input:** `nothing` is a species at the top level, beside `mammals` and `birds`, of 20 species each.
  The 200 known pictures are 160 empty frames and one of each of the 40 animals. There's one waiting
  picture of each animal. Five volunteers answer `nothing` to every picture.
- **Right answer:** Another round. Each of them has been shown every animal on the list, and has called
  them all `nothing`, so that answer favours no species (rule 4). README.md recommends `nothing`, and
  warns of volunteers who give one name to everything, but says "Known pictures of many species guard
  against that". Here they're of every species.
- **What it did:** It settled **all 40 animals as `nothing`, at 99%.**
- **To compare:** With the same 40 known animals and 40 empty frames or fewer, all were returned. With
  60 it was 95%. A long record isn't enough: 800 empty frames and one each of 200 animals gave 98%.
  Nor is putting `nothing` in a group, beside `vegetation`, which gave 97%. With five known pictures of
  each of the 40 animals, and 800 empty frames, all were returned.
- **Empty frames also make up for guessing,** so bug 1 doesn't need subgroups. With the same known
  pictures, five volunteers got the empty frames right, and picked one of the 40 at random for every
  animal. Of 1,000 animals, 39 to 51 were settled as the wrong species. With no empty frames, none were.

### Bug 5. Once the records are long, closing takes minutes in place of seconds

- **Input:** There are 40 groups of 24 species. The same ten volunteers label four of the largest rounds
  in full, each with 10,000 new waiting pictures, 10,000 new known ones and `answers_per_picture` 10.
  They're right 70% of the time, and otherwise name any species at random.
- **Right answer:** About 10 seconds for the fourth closing. It has as many answers as the third, and
  the records are only a third longer (11,877 `confusions` against 8,919, for one volunteer).
  README.md gives 14 seconds for 200,000 answers and 1,000 taxa.
- **What it did:** The first three closed in 7, 7 and 9 seconds, and **the fourth took 478.** From a
  copy of the same data, with nothing else running, it took 383. No round can open meanwhile, though
  other writes still took under 0.1 seconds.
- **To compare:** A round of the default size took 1 second to close after the second of those rounds,
  and 16 after the fourth. It takes very heavy use to get here, so this matters least.

### More for the owner to decide

13. **One expert can undo another's rare sighting without knowing it.** Two experts work from the same
    queue, and the first identifies a picture as a wildcat. The second then sends `cat`, even with no
    `rare_reports`, and gets 200. The wildcat leaves the totals, and nothing shows that they disagreed.
14. **Reports that agreed with an identification never reach the queue.** Three volunteers called a
    known wildcat a wildcat. An expert changed it to `cat`, and wasn't refused or shown their reports.
15. **A suspended expert's identifications stand, and are hard to find.** No reply says who identified
    a picture.
16. **A coordinator can let back in a volunteer whom an admin suspended,** so their answers count again.
17. **A stranger can join under a name that looks like a member's,** such as `admin` with a Cyrillic
    first letter. A coordinator has only the name and the id to go by when they approve someone.

### What else I tried, and found sound

- An honest crowd that's right 75% of the time, on species of very uneven frequency. Of 1,000 pictures,
  1 to 3 were settled wrongly, in three draws.
- Five of the largest rounds on the same pictures, with the longest ids and images, until each waiting
  picture had 40 answers or passes. Opening took up to 0.6 seconds, and closing up to 6. Skipping a
  whole round took about 0.4, or up to 2.5 with seven at once, and none was refused.
- A queue of 10,000 pictures, with 960 rare species. Its pages had each picture once, in order.
- Leap seconds, fractions of a second, and offsets that cross the year 0 or 9999. Cameras named `null`,
  or with NULs, `+` or `%`. Repeated options and fields, and an image that's twice in one batch.
- A journal that can't grow: writes got 507, and all 5,119 that were acknowledged survived a kill.
- `DATA` through a link, with a second server on the real folder, which was refused. `ADMIN_NAME` set to
  an applicant's name, which gave them no role.
- The data folder swapped for a copy while in use. Three writes were still acknowledged, which the copy
  lacked after a restart, and those three seconds later got 503. I took that as the store library's way.
