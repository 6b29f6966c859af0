# Camera Trap Consensus

This is an HTTP service for a wildlife trust that has more camera pictures than its experts can
examine. Volunteers say which animal is in each picture, and the service combines their answers.

Volunteers work in sealed rounds, with some known pictures mixed in unannounced. When a round
closes, each volunteer's answers are weighed by their record on the known ones. Each picture is then
settled as a species, settled as a broader group such as deer, returned for another round or sent to
an expert. The results are grouped into sightings, which count visits and not pictures.

Read [Limits](#limits) before you rely on its results. NOTES.md has the exact rules, and AGENTS.md
says where things are in the code.

## Running it

Build the server, and start it with a first admin:

    stet build
    ADMIN_NAME=admin ADMIN_PASSWORD='a long password' tmp/main

It listens on `HOST` and `PORT` (127.0.0.1:8080), and saves its data in the folder `DATA` (data/).
Set `HOSTS` to the names that it's served under.

Then run this in a second shell. It takes one picture through a round, in which two volunteers
disagree about a deer. A taxon is a species or a group, and 1.jpg is the known picture.

```sh
api=http://127.0.0.1:8080
field() { sed -n "s/.*\"$1\":\"\{0,1\}\([^\",}]*\).*/\1/p"; }
call() { curl -sS -X "$2" "$api$3" -H "Authorization: Bearer $1" ${4:+--json "$4"}; echo; }

admin=$(curl -sS $api/login --json '{"name":"admin","password":"a long password"}' | field token)
call $admin POST /taxa '{"id":"deer","name":"Deer","kind":"group"}'
call $admin POST /taxa '{"id":"roe","name":"Roe deer","kind":"species","parent":"deer"}'
call $admin POST /taxa '{"id":"sika","name":"Sika deer","kind":"species","parent":"deer"}'
call $admin POST /taxa '{"id":"wildcat","name":"Wildcat","kind":"species","is_rare":true}'
call $admin POST /pictures '{"pictures":[
  {"image":"1.jpg","identified_as":"roe"},
  {"image":"2.jpg","camera":"oak","taken_at":"2027-01-05T10:00:00Z"}]}'
call $admin POST /rounds '{"policy":{"min_answers":2,"threshold_percent":90}}'

for species in roe sika; do
  joined=$(curl -sS $api/join --json "{\"name\":\"$species-fan\",\"password\":\"a long password\"}")
  call $admin PUT /members/$(echo "$joined" | field id)/role '{"role":"volunteer"}'
  volunteer=$(echo "$joined" | field token)
  for _ in 1 2; do
    slot=$(call $volunteer POST /assignments | field slot)
    call $volunteer POST /answers "{\"round\":1,\"slot\":$slot,\"species\":\"$species\"}"
  done
done

call $admin POST /rounds/1/close
sleep 3
call $admin GET '/pictures?status=settled'
```

The last reply shows that 2.jpg is settled as `deer`, since they agree on that much.

## The API

The roles are `applicant`, `volunteer`, `expert`, `coordinator` and `admin`. Each may do what the
ones before it may, except that only volunteers label. Bodies are JSON, and an error is
`{"error": code, "message": text}`. A paged list takes `?limit=` and `?from=`, and returns
`{"items", "next"}`, where `next` is the next page's `from`. To retry a write safely, send an
`Idempotency-Key` header.

| Who | Route | What it does |
|-|-|-|
| anyone | `POST /join`, `POST /login` | Takes `{name, password}`, and returns a bearer `token`. A new member is an applicant |
| anyone | `GET /healthz` | Says whether it's up |
| applicant | `POST /logout` | Ends the session |
| volunteer | `GET /taxa` | Lists the species and groups |
| volunteer | `POST /assignments` | Deals a picture, as `{round, slot, image}`, or 204 if there's none |
| volunteer | `POST /answers` | Takes `{round, slot, species}`. A null `species` is a pass |
| expert | `GET /referrals` | The pictures that need an expert, oldest first (paged) |
| expert | `PUT /pictures/:id/identification` | Takes `{taxon, rare_reports?}`, where `taxon` is a species or a group. It replaces any earlier result |
| expert | `GET /pictures`, `GET /pictures/:id` | Results (paged). `?status=` is `waiting`, `settled`, `referred` or `identified` |
| expert | `GET /pictures/:id/answers` | Its answers, apart from the open round's |
| expert | `GET /members/:id/record` | How many known pictures a volunteer got right, and what they confuse |
| expert | `GET /rounds`, `GET /rounds/:number` | Rounds (paged), with their `status` and `totals` |
| expert | `GET /rounds/:number/pictures` | Each picture's outcome in that round (paged) |
| expert | `GET /sightings` | Visits by animals (paged). See [Sightings](#sightings) |
| expert | `GET /sightings/totals` | How many there were, for each camera and taxon |
| coordinator | `POST /taxa` | Takes `{id, name, kind, parent?, is_rare?}`. `kind` is `species` or `group` |
| coordinator | `PUT /taxa/:id/rare` | Takes `{is_rare}` |
| coordinator | `POST /pictures` | Takes `{pictures: [{image, camera?, taken_at?, identified_as?}]}`, and returns their `ids` |
| coordinator | `POST /rounds` | Opens a round. Takes `{waiting?, known?, policy?}` |
| coordinator | `POST /rounds/:number/close` | Stops the answers, and returns 202. Its `status` is `closing` while the results are worked out, and then `closed` |
| coordinator | `GET /members` | Lists the members (paged) |
| coordinator | `PUT /members/:id/role` | Takes `{role}`. A role can only be raised |
| coordinator | `PUT`, `DELETE /members/:id/suspension` | Shuts a member out, or lets them back in. See [Suspending someone](#suspending-someone) |

An expert sends back the `rare_reports` that they were shown with a picture. If it now has one
that's neither in that list nor the `taxon`, the reply is 409 `unseen_report`, which names those
species, and nothing changes. Order, repeats and extra names don't matter. A report that's still
sealed causes no refusal, and reaches the queue when its round closes.

| A round's setting | Default | Range | Meaning |
|-|-|-|-|
| `waiting` | 1,000 | 1 to 10,000 | The most waiting pictures to take, oldest first |
| `known` | a tenth of those | 1 to 10,000 | The most known pictures to mix in |
| `policy.threshold_percent` | 95 | 51 to 99 | The confidence that settles a picture |
| `policy.answers_per_picture` | 5 | 1 to 10 | How many volunteers are dealt each picture. One who skips it, having labelled it before, counts too |
| `policy.min_answers` | 3 | 1 to 10 | How many answers a picture needs, over all its rounds |
| `policy.max_rounds` | 3 | 1 to 5 | How many rounds a picture may take before it goes to an expert |

There may be 1,000 taxa in 10 levels, and 1,000 pictures and 2 MB in one request.

## Setting up

- Volunteers see `image`, so don't let its name or folder show that a picture is a known one.
- Known pictures can be used again, but nobody labels one twice. So add fresh ones when you can, or
  your regulars' records stop growing.
- Add a species such as `nothing` for empty frames.
- Only add groups that are worth having as a result. If everything is in `animal`, every
  disagreement is settled as that.
- Put species that look alike in a group, so that guessing among them is judged by itself.
- Mix in plenty of known pictures, of many species, since short records can mislead.
- Make everyday staff coordinators, since nobody can shut out an admin.

## Suspending someone

If you find accounts that shouldn't count, **suspend them before you close the round.** A picture
that's already settled or referred isn't decided again, so after that only an expert can change it.

While a member is suspended, closing treats each of their answers as a pass, whichever round it was
given in. It carries no weight and doesn't help to reach `min_answers`, though it still helps a
round to count towards `max_rounds`. So in its last round, a picture that's left short goes to an
expert. Once they're let back in, their answers count again. Nothing is erased: their answers are
still listed, are counted in their round's `answers`, and go into their record.

Their reports of rare species are the exception. Those still go to an expert, as anyone's do, even
if the species is only listed as rare later.

## Sightings

A sighting is one visit by an animal, however many pictures it took. A picture with no `taken_at`,
or with no `camera` or an empty one, is *unplaced*. Any other *counts* if it's identified, or if
it's settled and isn't in the experts' queue. The rest are *pending*.

Each camera's counted pictures are taken in order of `taken_at`, and then of `image`. A picture fits
a sighting whose last picture is at most `gap_minutes` earlier, if their taxa are the same or one is
inside the other. It joins the one of those whose last picture is latest, or else starts its own. A
sighting takes the narrower taxon, so "deer" frames among roe frames make one roe sighting.

One misjudged frame in a burst makes a false sighting. So a sighting is *doubtful* if it has just
one picture, which is settled and not identified, and its camera has another counted picture within
60 seconds whose taxon is in the same top-level group.

`GET /sightings` lists `{camera, taxon, start, end, pictures, is_doubtful}`, in order of camera and
then of first picture. `pictures` has their ids, in order. Text is compared exactly, and ordered by
its bytes. Both routes take these options, of which only the first can change a sighting:

| Option | Meaning |
|-|-|
| `gap_minutes` | 1 to 1,440, and 30 by default |
| `camera` | Just this camera. An unknown one has no sightings |
| `taxon` | Just this taxon, and all inside it |
| `since`, `until` | Just those that start at or after `since`, and before `until`. They're written as `taken_at` is, with `%2B` for a `+` |
| `is_doubtful` | `true` or `false` |

A bad value, an unknown taxon, or `since` after `until` gets 400.

`GET /sightings/totals` isn't paged, and returns `{items, pending, unplaced}`. It has an item
`{camera, taxon, sightings, pictures, doubtful}` for each camera and taxon among the chosen
sightings, in that order. A roe sighting counts only under roe. `pending` counts the pending
pictures that match `camera`, `since` and `until`, and `unplaced` counts every unplaced picture.

To report a month, first list its doubtful sightings, and have an expert identify the one picture in
each. Then get the totals. This goes on from the example above, which has no doubtful sighting, and
one sighting of deer:

```sh
january='since=2027-01-01T00:00:00Z&until=2027-02-01T00:00:00Z'
call $admin GET "/sightings?$january&is_doubtful=true"
call $admin GET "/sightings/totals?$january"
```

While `pending` isn't 0, the figures may still change.

## How answers are weighed

Before any answer is weighed, the taxa at the top level are equally likely, and each group's share
is split evenly among the taxa directly in it. A group with no species anywhere under it takes no
share, and how often a species is seen plays no part. So 200 birds together start as likely as a fox
that's in no group.

A volunteer's record counts what they said about each species on known pictures. That gives the
chance of each answer for each species, and Bayes's rule combines those over a picture's answers. A
group's confidence is the sum of its species'. So someone who mixes up roe and sika deer is still
good evidence for "deer".

- **An answer is a series of choices,** such as birds, then owls, then the barn owl, and each choice
  is judged by its own known pictures. So being good at mammals doesn't make up for guessing at
  birds. A volunteer with no record is taken to guess half of the time at the top level.
- **Guessing is measured by the guesses that miss,** so the lucky ones aren't taken for skill. A
  species or a group can show that they guess more than usual at it, but never less. A common
  species counts for little more than a rare one, so empty frames can't hide a poor record on
  animals.
- **A mistake that's repeated more than guessing explains is a habit,** and is expected again. So
  someone who calls every bird a pigeon tells us that it's a bird, and someone who calls everything
  a fox, or `nothing`, tells us next to nothing.
- **Equal records cancel out.** At each choice, the leading side needs more of the answers, or
  better records. So fox, fox, nothing, nothing is returned. Answers count together for the group
  that holds them, so fox, hare, nothing, nothing is returned too, if the fox and the hare are in
  one group. Roe, roe, sika, sika is "deer", whichever of them has known pictures.
- **A starting share doesn't beat a species that fits the answers as well.** If five volunteers
  have called 20 known otters `nothing`, that answer settles no picture, even one that's empty.

src/weighing.stet leads to the details.

## Limits

### Results

- The percentages have only been tried on simulated volunteers. Have an expert spot-check settled
  pictures before you rely on them.
- A small majority can be taken as nearly certain. With ten known foxes right on each record, three
  answers of fox against two of badger are settled as fox, at 98%.
- A returned picture can reach an expert with no second look. Regulars who labelled it before skip
  it, and if they ask first, their skips can use up its places in each later round.
- With fewer active volunteers than `min_answers`, unsettled pictures come back in every round, and
  keep newer ones out. Recruit more volunteers, or lower `min_answers`.
- A second expert's identification replaces the first's with no warning, even if the first was of a
  rare species. No reply says who identified a picture.
- While a species is off the rare list, its reports bring no picture to the experts' queue, and an
  identification clears them for good.
- A month's totals can change even when its `pending` is 0, since a pending picture just outside it
  can join a sighting that runs over midnight. So also check `pending` for a period that's a day or
  two longer at each end.
- A misspelled option in a URL is ignored. `/sightings/totals?sinse=…` gives the figures for all
  time, with no error.

### What a record can't show

Where the known pictures can't tell, **one mistake is put down to luck, and a species or a group
with no known pictures is judged like those around it.** These are the limits of that:

- Someone who has only been shown empty frames, and called them `nothing`, looks faultless. Five of
  them can still settle an animal as `nothing` if each has missed one known animal, but not if each
  has missed two and named none. With twenty known pictures outside a taxon, and one name for every
  known picture, five can't settle a picture as that taxon by giving the name again, at the
  default threshold.
- A habit with one species takes several known pictures of that species to show, if the rest of the
  record is good. Four otters that were called `nothing` may not be enough.
- Guesses sometimes agree by luck. With only two known pictures each, five who answer at random have
  about a fifth of their pictures settled as one of two groups. Ten known pictures nearly stop that.
- Guessing is hard to see among species that have no group of their own. If 20 of 100 ungrouped
  species are guessed at, and have two known pictures each, about a tenth of their pictures are
  settled wrongly. With a group for those 20, none are.

### Accounts

- The service can't tell that two accounts are the same person, and by default one person with three
  can settle a picture alone. So a coordinator approves each account before it can label.
- Two members' names can look alike, as when one has a Cyrillic letter in place of a Latin one.
  Check the id before you approve or promote someone.
- A coordinator can let back in someone whom an admin suspended, and their answers then count again.
- Nobody can shut out an admin, even one who has left or whose password is stolen.

### What volunteers can work out

- Volunteers who compare notes can learn that a picture was in an earlier round, and so is known or
  was returned. So can one who's dealt an image again, after leaving it unanswered. A regular can
  see from gaps in the slot numbers, or a slower reply, that they've skipped some.
- A returned picture that's short of `min_answers` can be dealt after the fresh ones have run out,
  which shows that it isn't a known one. That takes earlier passes on it, answers from members who
  were suspended when the round opened, or an `answers_per_picture` below `min_answers`.

### Size and speed

- Closing slows from seconds to minutes once records are very long. That happens at about 200,000
  lines in all, among the volunteers who label a picture, where a line is one pair of a species that
  was shown and a species that was named. Ten volunteers with 17,000 `confusions` each had 10,000
  pictures decided in 6 seconds. With 22,000 each, just 1,000 pictures took 80 seconds. No round can
  open meanwhile.
- Each reply about sightings reads all of the pictures of the cameras that it covers, however short
  its period. With 200,000 pictures, one took up to 0.8 seconds.
- The server holds all of its data in memory, as well as on disk. It opens an older release's data,
  even in the middle of a round, but that release may not be able to open the data again.

## What's proved and what's tested

The numbers here are those of the rules in NOTES.md. `stet prove` checks the proofs, and
`stet test --scripts` runs the tests.

### Proved

A proof covers every input. It takes the store library's word for what that does, covers only the
calls that don't panic, and stops short of HTTP.

- **Answers are kept (1, 7).** An answer that's accepted is saved as it was given, under its
  sender's name, and is never changed or removed. So nobody has two on one picture. Once a picture
  has an outcome in a round, that outcome never changes.
- **Answers are sealed (2, 3).** Only a volunteer can answer, and only while the round is open. The
  one function that reads answers leaves out an open round's. No round reopens, and no role is
  lowered. Dealing and answering give away neither what others said nor which pictures are known,
  except through the choice of picture, which is only tested.
- **A result follows from the weights (4).** Given each species' weight, a picture is only settled
  at the narrowest taxon that reaches the round's threshold, and its confidence is that taxon's
  share.
- **Rare reports reach an expert (5).** Closing keeps each report of a species, unless the picture
  is already identified as that. The experts' queue has every picture with a report of a species
  that's now rare. Only an expert who lists such a report, or agrees with it, can clear it.
- **Sightings add up (8 to 10).** Given a camera's counted pictures in order, each is put in exactly
  one sighting, and two sightings of the same taxon, or of one inside the other, are more than the
  gap apart. A listed sighting of a rare species has a picture that's identified as that species.
- **Suspended members don't count (11).** Given who is suspended, closing sends only the others'
  answers to be weighed, and settles no picture with fewer than `min_answers` of those.

### Checked on every change

The server refuses to save a change that would do any of these:

- It marks a known picture's answers without adding each to its volunteer's record just once (6).
- It closes a round before each picture has an outcome (7).
- It settles or returns a picture that has a rare report (5).
- It settles a picture with too few answers from members who aren't suspended (11).

### Only tested

- **The weights are only tested (4, 13 to 15),** so no proof says that a picture settled at 95% is
  right 95 times in 100. They're tried on cases worked by hand, against a plain model, and on
  generated lists, records and crowds.
- A plain model checks that closing uses the right records, reports, rare list, policy and
  suspensions (6, 11, 12). Another checks which pictures go into sightings, and their doubts, pages
  and totals (8 to 10).
- Tests check that a volunteer is dealt a picture whenever there's one for them, and that the choice
  shows no more than [Limits](#what-volunteers-can-work-out) says (3). What the time of a reply
  shows isn't tested.
- Tests run the whole server to check each route's requests and replies, that each role is kept to
  its routes, and the order and pages of the experts' queue.
- They also check that closing finishes, and that no answer is lost, under simultaneous requests,
  crashes, disk faults and jumps of the clock (7).
