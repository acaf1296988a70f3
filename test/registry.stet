// Loads, runs and questions a whole registry, and prints what each part took. It fails if an answer
// differs from one that's worked out without the package.

import fixpoint { Facts, Program, Solution }
import random { Rng }

import ../demo/land
import ../tests/checks { check, check_equal }
import ../tests/made_up { Registry, clerks_rule, kept_in_town }

// Adds up the time that's spent in the package, and leaves out making and checking the data.
type Stopwatch { lap: Duration = 0s, total: Duration = 0s }

fn main() {
  var rng = random.new(1), watch = Stopwatch {}
  registry = Registry(towns: 2500, generations: 14, edit rng)
  facts = load(registry, edit rng, edit watch)

  // A closure would be given a copy of the facts.
  start = Clock.monotonic()
  var solution = Program(land.rules() + [clerks_rule()]).run(facts)
  watch.lap += Clock.monotonic() - start
  watch.report("derived {solution.work.derived.with_commas()} facts")
  check_equal("untraced", 0, solution.count(land.untraced))
  check_equal("kept_in_town", registry.change_count(), solution.count(kept_in_town))

  descents = ask_for_heirs(edit solution, registry, edit rng, edit watch)
  ask_for_notes(edit solution, registry, edit rng, edit watch)
  explain(solution, registry, rng.sample(descents, 10_000), edit watch)
  list_notes(edit solution, registry, edit watch)
  Console.print("{watch.total.ms()} ms in all")
}

// The records are spelled out a page at a time, as if they were being read from a file.
fn load(registry: Registry, edit rng: Rng, edit watch: Stopwatch) -> Facts {
  var facts = Facts()
  records = registry.shuffled_records(edit rng)
  for page in records.chunks(4096) {
    lines = page.map(record => registry.spell(record))
    watch.time(() => {
      for line in lines { line.add_to(edit facts) }
    })
  }

  watch.report("loaded {records.size.with_commas()} facts")
  facts
}

// Returns some of the descents that were found, each as an heir and its ancestor.
fn ask_for_heirs(
  edit solution: Solution,
  registry: Registry,
  edit rng: Rng,
  edit watch: Stopwatch,
) -> List<(Int, Int)> {
  asked = rng.sample(registry.parcels_where(parcel => not registry.is_present(parcel)), 100_000)
  var descents = List<(Int, Int)>(), answers = 0
  for page in asked.chunks(100) {
    names = page.map(parcel => registry.name(parcel))
    found = watch.time(() => {
      names.map(name => solution.find(land.present_heir.of([:anything, :value(name)])))
    })

    for at, parcel in page {
      heirs = found[at].map(values => made_up.number_of(values[0]))
      check_equal("heirs", registry.present_heirs(parcel), heirs)
      descents.push((heirs[rng.below(heirs.size)], parcel))
      answers += heirs.size
    }
  }

  watch.report("found {answers.with_commas()} heirs of {asked.size.with_commas()} parcels")
  descents
}

fn ask_for_notes(
  edit solution: Solution,
  registry: Registry,
  edit rng: Rng,
  edit watch: Stopwatch,
) {
  asked = rng.sample(registry.parcels_where(parcel => registry.is_present(parcel)), 50_000)
  var answers = 0
  for page in asked.chunks(100) {
    names = page.map(parcel => registry.name(parcel))
    found = watch.time(() => {
      names.map(name => solution.find(land.in_force.of([:value(name), :anything])))
    })

    for at, parcel in page {
      notes = found[at].map(values => made_up.number_of(values[1]))
      check_equal("notes", registry.notes_on(parcel), notes)
      answers += notes.size
    }
  }

  watch.report("found {answers.with_commas()} notes on {asked.size.with_commas()} parcels")
}

// The given facts in a descent's derivation have to be a line of parents that leads to the heir.
fn explain(solution: Solution, registry: Registry, descents: [(Int, Int)], edit watch: Stopwatch) {
  var steps = 0
  for (heir, ancestor) in descents {
    (heir_name, ancestor_name) = (registry.name(heir), registry.name(ancestor))
    derivation = watch.time(() => solution.why(land.descends, [heir_name, ancestor_name]))
      else panic("an heir descends")

    var so_far = ancestor
    for step in derivation.steps {
      if step.reason is not :given { continue }
      check_equal("parent", so_far, made_up.number_of(step.fact.values[0]))
      child = made_up.number_of(step.fact.values[1])
      check("is a child", registry.children(so_far).has(child))
      so_far = child
    }

    check_equal("heir", heir, so_far)
    steps += derivation.steps.size
  }

  watch.report("explained {descents.size.with_commas()} descents in {steps.with_commas()} steps")
}

fn list_notes(edit solution: Solution, registry: Registry, edit watch: Stopwatch) {
  listing = watch.time(() => solution.find(land.in_force.of([:anything, :anything])))
  watch.report("listed {listing.size.with_commas()} notes in force")

  var at = 0
  for parcel in registry.parcels_where(parcel => registry.is_present(parcel)) {
    for note in registry.notes_on(parcel) {
      check_equal("listing", [parcel, note], listing[at].map(made_up.number_of))
      at += 1
    }
  }

  check_equal("listing", at, listing.size)
}

fn Stopwatch.time<T: Owned, E>(edit self, work: fn() -> T fails E) -> T fails E {
  start = Clock.monotonic()
  result = work()
  @lap += Clock.monotonic() - start
  result
}

fn Stopwatch.report(edit self, what: Str) {
  Console.print("{@lap.ms()} ms: {what}")
  @total += replace(edit @lap, 0s)
}
