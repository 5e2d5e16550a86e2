// The field: who runs in a race, and the order in which they really finish. That's settled before
// the race begins, so nothing that happens in the chutes can change it.
import random { Rng }
import ./races { Race }
import ./records { Bib }

// The leader comes into view a little before this, in milliseconds.
const first_finish = 3000

pub table School | title: Str {
  ashgrove       | "Ashgrove"
  brookside      | "Brookside"
  kingsmead      | "Kingsmead"
  thornhill      | "Thornhill"
}

// What a runner will do after the line. Friends and close finishes involve the next runner too, and
// `is_muddled` says that the two of them go into the funnel the wrong way round.
pub type Quirk = steady | tired | friend_of_next | close_to_next(is_muddled: Bool)

pub fn Quirk.involves_next(self) -> Bool { self is :friend_of_next | :close_to_next(_) }

// `time` is when they cross the line, in milliseconds.
pub data Runner { key bib: Bib, name: Text, school: School, time: Int, quirk: Quirk = :steady }

// The runners are in their true order. No two share a number, and there are no dead heats.
pub type Field { pub readonly runners: List<Runner> }
  claim every runner in @runners { 1 <= runner.bib <= @runners.size }
  claim @runners.all_distinct(runner => runner.bib)
  claim are_pairs_apart(@runners)
  claim every later in 0..@runners.size {
    every earlier in 0..later { @runners[earlier].time < @runners[later].time }
  }

// Takes the runners in their finishing order. Anyone whose time isn't after the last one's is put a
// millisecond behind them.
pub fn Field.new(finishers: [Runner]) -> Field {
  require is_numbered(finishers) and are_pairs_apart(finishers)
  proved require is_numbered(finishers) and are_pairs_apart(finishers)
  claim result.runners.size == finishers.size
  claim every i, runner in result.runners { runner == Runner { ..finishers[i], time: runner.time } }

  var runners = List<Runner>()
  for runner in finishers {
    earliest = if runners.last() is some(ahead) { ahead.time + 1 } else { 0 }
    runners.push(Runner { ..runner, time: max(runner.time, earliest) })
  }

  Field { runners }
}

// The results name runners by their numbers alone, so each number from 1 up needs just one wearer.
fn is_numbered(finishers: [Runner]) -> Bool {
  every i, runner in finishers {
    1 <= runner.bib <= finishers.size and every ahead in 0..i { finishers[ahead].bib != runner.bib }
  }
}

// The second runner of a pair exists, and has no trouble of their own. Otherwise one of a pair
// could be moved, and written down, while the other was still waiting to change places with them.
fn are_pairs_apart(runners: [Runner]) -> Bool {
  every place, runner in runners {
    not runner.quirk.involves_next()
      or (place + 1 < runners.size and runners[place + 1].quirk == :steady)
  }
}

pub proof fn every_number_is_worn_once(field: Field) {
  claim every bib in 1..=field.runners.size { field.runners.count(it => it.bib == bib) == 1 }

  pigeonhole_in_range(field.runners, runner => runner.bib, 1, field.runners.size + 1)
}

// Places count from 0.
pub fn Field.place_of(self, bib: Bib) -> Int {
  claim 0 <= result < @runners.size and @runners[result].bib == bib

  @runners.find_where(runner => runner.bib == bib) else panic("nobody wears {bib}")
}

pub fn Field.wearer(self, bib: Bib) -> read Runner { @runners[@place_of(bib)] }

pub fn Field.last_time(self) -> Int { @runners.last()?.time else 0 }

// The runner in this place, with the next if they finish together, as they go into the funnel.
pub fn Field.arriving_together(self, place: Int) -> List<Runner> {
  match @runners[place].quirk {
    :close_to_next(true) => [@runners[place + 1], @runners[place]]
    :close_to_next(false) => [@runners[place], @runners[place + 1]]
    else => [@runners[place]]
  }
}

// The other runner in this one's close finish, if they have one.
pub fn Field.rival_of(self, bib: Bib) -> Bib? {
  place = @place_of(bib)
  if @runners[place].quirk is :close_to_next(_) { return @runners[place + 1].bib }
  ahead = try @runners.get(place - 1)
  if ahead.quirk is :close_to_next(_) { ahead.bib } else { none }
}

// The same race and seed always give the same field.
pub fn draw(race: Race, seed: Int) -> Field {
  claim result.runners.size == race.runners

  var rng = random.stream(seed, Int(race))
  var bibs = List.filled_by(race.runners, i => i + 1)
  rng.shuffle(edit bibs)
  prove bibs.all_distinct(bib => bib)
  names = draw_names(edit rng, race.runners)
  quirks = draw_quirks(edit rng, race)

  var runners = List<Runner>(), time = first_finish
  for place, quirk in quirks {
    invariant runners.map(runner => runner.bib) == bibs[..place]
    invariant runners.map(runner => runner.quirk) == quirks[..place]

    is_friend = place > 0 and quirks[place - 1] == :friend_of_next
    school = if is_friend { runners[place - 1].school } else { School.all[bibs[place] % 4] }
    runners.push(Runner { bib: bibs[place], name: names[place], school, time, quirk })
    time += match quirk {
      :close_to_next(_) => rng.between(12, 48)
      :friend_of_next => 260
      else => draw_gap(edit rng, race, place)
    }
  }

  Field(runners)
}

// Runners trickle in at both ends of a race and pour in through its middle, with a lull now and
// then.
fn draw_gap(edit rng: Rng, race: Race, place: Int) -> Int {
  from_middle = (2.0 * F64(place) / F64(race.runners) - 1.0).abs()
  usual = F64(race.peak_gap) * (1.0 + 1.8 * from_middle * from_middle * from_middle)
  lull = if rng.chance(0.12) { 900.0 } else { 0.0 }
  (usual * (0.55 + 0.7 * rng.float()) + lull).to_int_clamped(200, 4000)
}

// The kinds of trouble take turns, each in its own stretch of the field. So they're spread out, and
// no pairs overlap.
fn draw_quirks(edit rng: Rng, race: Race) -> List<Quirk> {
  claim result.size == race.runners
  claim every place, quirk in result {
    quirk == :steady or (place + 1 < result.size and result[place + 1] == :steady)
  }

  counts = races.troubles(race)
  var troubles = List<Quirk>()
  for round in 0..max(counts.close, max(counts.tired, counts.friends)) {
    if round < counts.close { troubles.push(:close_to_next(rng.chance(0.65))) }
    if round < counts.friends { troubles.push(:friend_of_next) }
    if round < counts.tired { troubles.push(:tired) }
  }

  calm_start = 5
  var quirks = List.filled(race.runners, Quirk.steady)
  stretch = (race.runners - calm_start) / max(troubles.size, 1)
  for i, trouble in troubles {
    invariant every place, quirk in quirks {
      quirk == :steady
        or (place + 1 < calm_start + i * stretch
          and place + 1 < quirks.size
          and quirks[place + 1] == :steady)
    }

    quirks[calm_start + i * stretch + rng.below(stretch - 2)] = trouble
  }

  quirks
}

const first_names = """
  Ada Alfie Amara Anya Arjun Bea Ben Cal Cleo Dara Dev Edie Eli Emeka Esme Femi Finn Freya Gus Hana
  Hugo Ida Imran Iris Isla Ivo Jade Jonah Juno Kai Kemi Kit Lena Leo Lola Luca Mae Malik Maya Milo
  Nia Nico Noor Olive Omar Otis Pia Priya Rafi Remy Rosa Rui Sana Seb Suki Tess Theo Una Wren Zak
  """

const surnames = """
  Abbott Adeyemi Bell Birch Chen Costa Dale Doyle Evans Flynn Frost Gill Haddad Hart Ito Jones Kaur
  Khan Lamb Marsh Mensah Moss Nair Novak Okoro Park Patel Price Quinn Reid Rossi Shah Silva Stone
  Tran Vale Walsh Ward Wu Yates Young
  """

// The two lists' sizes have no common factor, so going round both never repeats a whole name.
fn draw_names(edit rng: Rng, count: Size) -> List<Text> {
  var firsts = first_names.words().list(), lasts = surnames.words().list()
  rng.shuffle(edit firsts)
  rng.shuffle(edit lasts)
  List.filled_by(count, i => "{firsts[i % firsts.size]} {lasts[i % lasts.size]}")
}
