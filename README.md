# Camera Trap Consensus

An HTTP service that combines volunteers' identifications of camera pictures. Volunteers label
pictures in sealed rounds, with known pictures mixed in. When a round closes, each volunteer's
answers are weighed by their record on the known ones, and each picture is settled as a species,
settled as a broader group, returned for another round or sent to an expert. The results are
grouped into sightings, which count visits and not pictures. NOTES.md has the rules.

## Running it

    stet build
    ADMIN_NAME=admin ADMIN_PASSWORD='a long password' tmp/main

It listens on `HOST` and `PORT` (127.0.0.1:8080), and saves its data in the folder `DATA` (data/).
Set `HOSTS` to the names that it's served under. It holds all of its rows in memory too. It opens
an older release's data, even in the middle of a round, but that release can't open the data again.

This takes one picture through a round, in which two volunteers disagree about a deer:

```sh
api=http://127.0.0.1:8080
field() { sed -n "s/.*\"$1\":\"\{0,1\}\([^\",}]*\).*/\1/p"; }
call() { curl -sS -X "$2" "$api$3" -H "Authorization: Bearer $1" ${4:+--json "$4"}; echo; }

admin=$(curl -sS $api/login --json '{"name":"admin","password":"a long password"}' | field token)
call $admin POST /taxa '{"id":"deer","name":"Deer","kind":"group"}'
call $admin POST /taxa '{"id":"roe","name":"Roe deer","kind":"species","parent":"deer"}'
call $admin POST /taxa '{"id":"sika","name":"Sika deer","kind":"species","parent":"deer"}'
call $admin POST /taxa '{"id":"wildcat","name":"Wildcat","kind":"species","is_rare":true}'
call $admin POST /pictures '{"pictures":[{"image":"1.jpg","identified_as":"roe"},{"image":"2.jpg"}]}'
call $admin POST /rounds '{"policy":{"min_answers":2,"threshold_percent":90}}'

for species in roe sika; do
  joined=$(curl -sS $api/join --json "{\"name\":\"$species-fan\",\"password\":\"a long password\"}")
  call $admin PUT /members/$(echo "$joined" | field id)/role '{"role":"volunteer"}'
  volunteer=$(echo "$joined" | field token)
  for _ in 1 2; do
    slot=$(call $volunteer POST /assignments | field slot)
    call $volunteer POST /answers "{\"round\":1,\"slot\":$slot,\"species\":\"$species\"}"
  done
done

call $admin POST /rounds/1/close
sleep 3
call $admin GET '/pictures?status=settled'   # 2.jpg is settled as "deer"
```

## The API

The roles are `applicant`, `volunteer`, `expert`, `coordinator` and `admin`. Each may do what the
ones before it may, except that only volunteers label. Bodies are JSON, and an error is
`{"error": code, "message": text}`. A paged list takes `?limit=` and `?from=`, and returns
`{"items", "next"}`, where `next` is the next page's `from`. To retry a write safely, send an
`Idempotency-Key` header.

| Who | Route | What it does |
|-|-|-|
| anyone | `POST /join`, `POST /login` | Takes `{name, password}`, and returns a bearer `token`. A new member is an applicant |
| anyone | `GET /healthz` | Says whether it's up |
| applicant | `POST /logout` | Ends the session |
| volunteer | `GET /taxa` | Lists the species and groups |
| volunteer | `POST /assignments` | Deals a picture, as `{round, slot, image}`, or 204 if there's none |
| volunteer | `POST /answers` | Takes `{round, slot, species}`. A null `species` is a pass |
| expert | `GET /referrals` | The pictures that need an expert, oldest first (paged) |
| expert | `PUT /pictures/:id/identification` | Takes `{taxon, rare_reports?}`, where `taxon` is a species or a group. It replaces any earlier result |
| expert | `GET /pictures`, `GET /pictures/:id` | Results (paged). `?status=` is `waiting`, `settled`, `referred` or `identified` |
| expert | `GET /pictures/:id/answers` | Its answers, apart from the open round's |
| expert | `GET /members/:id/record` | How many known pictures a volunteer got right, and what they confuse |
| expert | `GET /rounds`, `GET /rounds/:number` | Rounds (paged), with their `status` and `totals` |
| expert | `GET /rounds/:number/pictures` | Each picture's outcome in that round (paged) |
| expert | `GET /sightings` | Visits by animals (paged). See [Sightings](#sightings) |
| expert | `GET /sightings/totals` | How many there were, for each camera and taxon |
| coordinator | `POST /taxa` | Takes `{id, name, kind, parent?, is_rare?}`. `kind` is `species` or `group` |
| coordinator | `PUT /taxa/:id/rare` | Takes `{is_rare}` |
| coordinator | `POST /pictures` | Takes `{pictures: [{image, camera?, taken_at?, identified_as?}]}`, and returns their `ids` |
| coordinator | `POST /rounds` | Opens a round. Takes `{waiting?, known?, policy?}` |
| coordinator | `POST /rounds/:number/close` | Stops the answers, and returns 202. Its `status` is `closing` while the results are worked out, and then `closed` |
| coordinator | `GET /members` | Lists the members (paged) |
| coordinator | `PUT /members/:id/role` | Takes `{role}`. A role can only be raised |
| coordinator | `PUT`, `DELETE /members/:id/suspension` | Shuts a member out, or lets them back in. See [Suspending someone](#suspending-someone) |

An expert sends back the `rare_reports` that they were shown with a picture. If it now has one that's
neither in that list nor the `taxon`, the reply is 409 `unseen_report`, which names those species,
and nothing changes. Order, repeats and extra names don't matter. A report that's still sealed causes
no refusal, and reaches the queue when its round closes.

| A round's setting | Default | Range | Meaning |
|-|-|-|-|
| `waiting` | 1,000 | 1 to 10,000 | The most waiting pictures to take, oldest first |
| `known` | a tenth of those | 1 to 10,000 | The most known pictures to mix in |
| `policy.threshold_percent` | 95 | 51 to 99 | The confidence that settles a picture |
| `policy.answers_per_picture` | 5 | 1 to 10 | How many volunteers are dealt each picture. One who skips it, having labelled it before, counts too |
| `policy.min_answers` | 3 | 1 to 10 | How many answers a picture needs, over all its rounds |
| `policy.max_rounds` | 3 | 1 to 5 | How many rounds a picture may take before it goes to an expert |

There may be 1,000 taxa in 10 levels, and 1,000 pictures and 2 MB in one request. When you set up:

- Volunteers see `image`, so don't let its name or folder show that a picture is a known one.
- Known pictures can be used again, but nobody labels one twice. So add fresh ones when you can, or
  your regulars' records stop growing.
- Add a species such as `nothing` for empty frames.
- Only add groups that are worth having as a result. If everything is in `animal`, every
  disagreement is settled as that.
- Put species that look alike in a group, so that guessing among them is judged by itself.
- Short records can mislead, so mix in plenty of known pictures, of many species, and spot-check
  early results. See [What a record can't show](#what-a-record-cant-show).
- Nobody can shut out an admin, even one who has left or whose password is stolen. So make everyday
  staff coordinators.
- With fewer active volunteers than `min_answers`, unsettled pictures come back in every round, and
  keep newer ones out. Recruit more volunteers, or lower `min_answers`.

## Suspending someone

One person with three accounts can settle a picture alone. If you find such accounts, **suspend them
before you close the round.** A picture that's already settled or referred isn't decided again, so
after that only an expert can change it.

While a member is suspended, closing treats each of their answers as a pass, whichever round it was
given in. It carries no weight and doesn't help to reach `min_answers`, though it still helps a round
to count towards `max_rounds`. So in its last round, a picture that's left short goes to an expert.
Once they're let back in, their answers count again. Nothing is erased: their answers are still
listed, are counted in their round's `answers`, and go into their record.

Their reports of rare species are the exception. Those still go to an expert, as anyone's do, even
if the species is only listed as rare later.

## Sightings

A sighting is one visit by an animal, however many pictures it took. A picture with no `taken_at`,
or with no `camera` or an empty one, is *unplaced*. Any other *counts* if it's identified, or if it's
settled and isn't in the experts' queue. The rest are *pending*.

Each camera's counted pictures are taken in order of `taken_at`, and then of `image`. A picture fits
a sighting whose last picture is at most `gap_minutes` earlier, if their taxa are the same or one is
inside the other. It joins the one of those whose last picture is latest, or else starts its own. A
sighting takes the narrower taxon, so "deer" frames among roe frames make one roe sighting.

One misjudged frame in a burst makes a false sighting. So a sighting is *doubtful* if it has just one
picture, which is settled and not identified, and its camera has another counted picture within 60
seconds whose taxon is in the same top-level group.

`GET /sightings` lists `{camera, taxon, start, end, pictures, is_doubtful}`, in order of camera and
then of first picture. `pictures` has their ids, in order. Text is compared exactly, and ordered by
its bytes. Both routes take these options, of which only the first can change a sighting:

| Option | Meaning |
|-|-|
| `gap_minutes` | 1 to 1,440, and 30 by default |
| `camera` | Just this camera. An unknown one has no sightings |
| `taxon` | Just this taxon, and all inside it |
| `since`, `until` | Just those that start at or after `since`, and before `until`. They're written as `taken_at` is, with `%2B` for a `+` |
| `is_doubtful` | `true` or `false` |

A bad value, an unknown taxon, or `since` after `until` gets 400.

`GET /sightings/totals` isn't paged, and returns `{items, pending, unplaced}`. It has an item
`{camera, taxon, sightings, pictures, doubtful}` for each camera and taxon among the chosen sightings,
in that order. A roe sighting counts only under roe. `pending` counts the pending pictures that match
`camera`, `since` and `until`, and `unplaced` counts every unplaced picture.

To report a month, check its doubtful sightings first, and then get the figures. This goes on from
the example above, as an expert or higher:

```sh
january='since=2027-01-01T00:00:00Z&until=2027-02-01T00:00:00Z'
call $admin GET "/sightings?$january&is_doubtful=true"

# For each of those, look at the image of its one picture, and say what it shows.
picture=...   # the id in its `pictures`
call $admin GET /pictures/$picture
call $admin PUT /pictures/$picture/identification '{"taxon":"roe"}'

# When none is left, these are the month's figures.
call $admin GET "/sightings/totals?$january"
```

While `pending` isn't 0, the figures may still change. A pending picture just outside the month can
change them too, by joining a sighting that runs over midnight, so also check `pending` for a period
that's a day or two longer at each end.

## How answers are weighed

Before any answer is weighed, the taxa at the top level are equally likely, and each group's share is
split evenly among the taxa directly in it. A group with no species anywhere under it takes no share,
and how often a species is seen plays no part. So 200 birds together start as likely as a fox that's
in no group.

A volunteer's record counts what they said about each species on known pictures. That gives the
chance of each answer for each species, and Bayes's rule combines those over a picture's answers. A
group's confidence is the sum of its species'. So someone who mixes up roe and sika deer is still
good evidence for "deer".

- **An answer is a series of choices,** such as birds, then owls, then the barn owl, and each choice
  is judged by its own known pictures. So being good at mammals doesn't make up for guessing at birds.
  A volunteer with no record is taken to guess half of the time at the top level.
- **Guessing is measured by the guesses that miss,** so the lucky ones aren't taken for skill. A
  species or a group can show that they guess more than usual at it, but never less. A common species
  counts for little more than a rare one, so empty frames can't hide a poor record on animals.
- **A mistake that's repeated more than guessing explains is a habit,** and is expected again. So
  someone who calls every bird a pigeon tells us that it's a bird, and someone who calls everything
  a fox, or `nothing`, tells us next to nothing.
- **Equal records cancel out.** At each choice, the leading side needs more of the answers, or better
  records. So fox, fox, nothing, nothing is returned. Answers count together for the group that
  holds them, so fox, hare, nothing, nothing is returned too, if the fox and the hare are in one
  group. Roe, roe, sika, sika is "deer", whichever of them has known pictures.
- **A starting share doesn't beat a species that fits the answers as well.** If five volunteers
  have called 20 known otters `nothing`, that answer settles no picture, even one that's empty.

src/weighing.stet has the details.

### What a record can't show

Where the known pictures can't tell, **one mistake is put down to luck, and a species or a group with
no known pictures is judged like those around it.** These are the limits of that:

- Someone who has only been shown empty frames, and called them `nothing`, looks faultless. Five of
  them can still settle an animal as `nothing` if each has missed one known animal, but not if each
  has missed two and named none. With twenty known pictures outside a taxon, and one name for every
  known picture, five can't settle a picture as that taxon by giving the name again, at the
  default threshold.
- A habit with one species takes several known pictures of that species to show, if the rest of the
  record is good. Four otters that were called `nothing` may not be enough.
- Guesses sometimes agree by luck. With only two known pictures each, five who answer at random have
  about a fifth of their pictures settled as one of two groups. Ten known pictures nearly stop that.
- Guessing is hard to see among species that have no group of their own. If 20 of 100 ungrouped
  species are guessed at, and have two known pictures each, about a tenth of their pictures are
  settled wrongly. With a group for those 20, none are.

## What's proved and what's tested

The rules are numbered as in NOTES.md. "No route" means no route or job, including any that's added
later. "Checked on every change" means that the server refuses to save a change that breaks the rule.

Proofs take the store library's word for what it does, and cover the calls that don't panic. They
stop short of HTTP. So it's only tested that a route reads its request and sends its reply correctly,
and that each role is kept to its routes. That includes who may read answers, change the rare list or
add a picture that's already identified.

**1. Nobody labels a picture twice**

- *Proved:* No route changes or removes an answer, so nobody has two on one picture. An answer is
  only saved under the name of whoever sent it, and for the picture in its slot. The search for a
  volunteer's next picture never finds one that they've labelled.
- *Only tested:* That the search finds a picture whenever there is one, and finds it quickly. At its
  slowest, it skips the whole of the largest round, which took about 0.25 seconds. That happens once
  for that volunteer, and at most ten times in a round.

**2. Nobody sees another's answer first,** and **3. the known pictures are hidden**

- *Proved:* Only a volunteer's answer is saved, and only while its round is open. No route lowers a
  role, or reopens a round. The one function that reads answers returns none from an open round.
- *Proved:* The reply to an answer gives away nothing that's hidden: what anyone has answered, which
  pictures are known, any result or any record. Nor does the reply that deals a picture, apart from
  the choice of picture. The compiler keeps that choice from reading what an answer says.
- *Proved:* When a round opens, the order of its slots doesn't depend on which of its pictures are
  known. No places are reserved for a known picture, or for one that nobody has labelled.
- *Only tested:* That the choice of picture gives away no more than is listed below, that the order
  is random, and that `GET /taxa` shows nothing hidden. The server's replies to a volunteer are
  compared in two runs, which differ in others' answers or in the known pictures. How long a reply
  takes isn't tested.
- *Only tested:* That a picture from an earlier round comes to a newcomer just when a fresh one
  would, and that one that's short of `min_answers` can still get them. Each deal is compared with a
  round of fresh pictures, for generated histories. A round that an older release left open has its
  skips worked out at startup, which is tried on a few cases.
- *Not hidden:* Volunteers who compare notes can learn that a picture was in an earlier round, and
  so is known or was returned. So can one who's dealt an image again, after leaving it unanswered.
  A regular can see from gaps in the slot numbers, or a slower reply, that they've skipped some.
- *Not hidden:* A returned picture that's short of `min_answers` has places reserved, so it can come
  after the fresh ones have run out, which shows that it isn't a known one. That takes earlier
  passes on it, answers from members who were suspended when the round opened, or an
  `answers_per_picture` below `min_answers`.

**4. The narrowest group that reaches the threshold**

- *Proved:* A group holds exactly the species under it, each once. No route moves or removes a taxon.
- *Proved:* The verdict follows from the weight that each species was given. A rare report always
  refers the picture. Otherwise, if enough answers count and some taxon reaches the threshold, it's
  settled at the narrowest, or referred if that holds only rare species. If not, it's returned, or
  referred after its last round. `confidence_percent` is the settled taxon's share of the weight,
  rounded down, and no taxon inside it reaches the threshold.
- *Proved:* Closing saves that verdict as it is. A picture is only settled while a round is closing,
  and never with a confidence below that round's threshold. No route changes a round's policy.
- *Only tested:* The weights themselves, so **no proof says that a picture settled at 95% is right 95
  times in 100.** They're tried on cases worked by hand, against a plain model, on generated groups
  and records, and on simulated crowds, but not on real volunteers. So have an expert spot-check
  settled pictures before you rely on the percentages.
- *Only tested:* That closing gives the verdict the right reports, taxa, rare list, policy and count
  of rounds. It's compared with a plain model that works out every verdict from a log of the answers.
- *Only tested:* The starting shares, and that they settle nothing by themselves unless one top-level
  taxon holds every species. Both are tried on generated lists of taxa.

**5. Rare reports go to an expert**

- *Proved:* Closing keeps a report of each species that was named for a picture, rare or not, unless
  an expert has already identified it as that species. That covers known pictures and suspended
  members too. No route drops a report, or replaces a result or a referral, except when an expert
  identifies the picture.
- *Proved:* Identifying a picture clears no rare report that the expert didn't list or name as the
  taxon. An expert who has covered them all isn't refused, and a refusal changes nothing.
- *Proved:* A picture is in the experts' queue just when it's referred, has a report of a rare
  species, or is settled as a rare species or a group of nothing else.
- *Checked on every change:* A picture isn't saved as settled or returned if an answer from a
  finished round names a rare species.
- *Only tested:* The order of the queue, and that following the pages of `GET /referrals` skips
  nothing in it.
- *Not covered:* All of these go by the rare list as it is at that moment. While a species is off
  the list, its reports bring no picture to the queue, and an identification clears them for good.

**6. Each answer counts once in a record**

- *Checked on every change:* Each answer on a known picture goes into its volunteer's record once,
  when its round closes. If an expert corrects the picture, the record is corrected to match. Nothing
  else changes a record.
- *Only tested:* That each verdict uses the records as they are then. In the model's runs, experts
  identify and correct pictures, and the rare list changes, between two batches of a closing.

**7. No answer is lost, and each picture gets one outcome**

- *Proved:* An answer that's accepted is saved as it was given, whether it's a species or a pass.
- *Proved:* No route changes which pictures are in a round, or an outcome once it's given. Once a
  round stops taking answers, the function that reads them leaves none of them out.
- *Checked on every change:* A round doesn't close until each of its pictures has an outcome.
- *Only tested:* That a valid answer is accepted, that closing finishes, and a round's totals.
- *Only tested:* Simultaneous requests, and crashes, disk faults and jumps of the clock while
  answering and closing. The built server is also killed while it closes the largest round. With
  200,000 answers and 1,000 taxa, closing took 14 seconds on a busy machine, including the restart.

**8. Every counted picture is in one sighting,** and **9. no visit is split in two**

- *Proved:* Given a camera's counted pictures in order of time, grouping puts each in exactly one
  sighting. A sighting runs from its first picture to its last, with no break of more than the gap,
  and its taxon is the narrowest of theirs. Two whose taxa are the same, or one inside the other, are
  more than the gap apart.
- *Proved:* Only pictures that count are grouped: those that are identified, or are settled and
  aren't in the experts' queue.
- *Only tested:* That grouping is given each of the camera's counted pictures once, and that the
  replies show its sightings as they are. Also the order of ties, which sighting a picture joins if it
  fits several, `is_doubtful`, the options, the pages and the totals' counts. They're compared with a
  plain model, on random pictures and page sizes.
- *Only tested:* The speed, by slow/run.sh, which the gate doesn't run. With 200,000 pictures and the
  longest names, on one camera or a hundred, a reply took up to 0.8 seconds. Each reply reads all of
  the pictures of the cameras that it covers, however short its period.

**10. A rare species is only sighted on an expert's word**

- *Proved:* A listed sighting of a rare species, or of a group of nothing else, has a picture that's
  identified as that very taxon. The totals name such a taxon only if some picture, at any camera, is
  identified as it.
- *Only tested:* That the totals put it at the right camera, and count it the right number of times.

**11. A suspended member's answer settles nothing,** and **12. a suspension that has ended changes
nothing**

- *Proved:* Given who is suspended, closing sends just the other members' answers to be weighed,
  leaving out passes. Only those count towards `min_answers`, and no picture is settled with fewer.
- *Checked on every change:* A picture isn't newly saved as settled unless `min_answers` members who
  aren't suspended at that moment have named a species for it.
- *Only tested:* That the weights come from those answers alone, and that each picture is decided by
  who is suspended when its turn comes. In the model's runs, volunteers are suspended and let back in
  during a round and between two batches of a closing. A suspension is also raced with a closing.
- *Only tested:* Rule 12, and how many places a round reserves for the answers of those who are
  suspended when it opens.

**13. No species wins a tie,** **14. a good record doesn't make up for a poor one,** and **15. giving
one name to everything settles nothing**

- *Only tested:* All three, on generated lists and records, and on simulated crowds who guess or who
  give one name. Rule 14 is only as good as the record: see
  [What a record can't show](#what-a-record-cant-show).
