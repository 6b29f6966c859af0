// The records and answers that tests of weighing share. src/samples.tests has their lists.
//
// A new case belongs in src/settling.tests if it says what a picture must or mustn't be settled as,
// and in src/weighing.tests if it looks at a chance or a percentage.
import ./forks { Place }
import ./profile { Profile, Tally, Vote }
import ./taxonomy { Tree }
import ./weighing { Weight }

pub fn all_species(tree: Tree) -> List<Place> { List.filled_by<Place>(tree.species.size, at => at) }

pub fn tally(tree: Tree, shown: Place, said: Place, count: Size) -> Tally {
  Tally { shown: tree.species[shown], said: tree.species[said], count }
}

// The species that a drawn number stands for.
pub fn pick(species: [Place], number: u16) -> Place { species[Int(number) % species.size] }

pub data DrawnLine { shown: u8, said: u8?, count: u16 }  // `said` is none if they were right

// A record that's only about the species `among`.
pub fn drawn_record(tree: Tree, lines: [DrawnLine], among: [Place]) -> List<Tally> {
  lines.map(line => {
    tally(tree, pick(among, line.shown), pick(among, line.said else line.shown), line.count)
  })
}

// Each species' weight, if the first of the crowd gives the first answer, and so on.
pub fn weights_for(tree: Tree, edit crowd: [Profile], answers: [Place]) -> List<Weight> {
  votes = List.filled_by(answers.size, at => Vote { volunteer: at, said: answers[at] })
  weighing.weigh(votes, edit crowd, tree.forks)
}
