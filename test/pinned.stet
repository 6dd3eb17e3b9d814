// Pins every format, on runs that are long and varied enough to reach each stage of learning.
//
// A digest here is that of the bytes which the program that introduced the format wrote. The runs
// are too large to keep, so each is packed again, and has to have its digest and to unpack.
//
// If this fails, stored runs have become unreadable. Never put in a new digest: undo the change, or
// give it a new version in src/archive.stet and keep the old codec, as src/format1 is kept.
import codec
import error
import exec
import io
import random
import sha256
import ./old_formats
import /src/scans { Peak }
import /src/settings { Settings }

// `substances` and `strays` are the most in a scan, and `max_height` is a substance's, in bits.
// Every `wave` scans the run dies down and comes back, as if a new sample had begun. In format 3,
// this many named `series` take turns with the one that has no name.
data Recipe {
  name: Text,
  settings: Settings = Settings { tolerance: 3, max_absence: 3 },
  scans: Int,
  substances: Int,
  strays: Int,
  wave: Int = 1000,
  dalton: Int = 1000,
  jitter: Int = 1,
  max_height: Int = 22,
  series: Int = 0,
  digests: [Text; 3],
}

const recipes: List<Recipe> = [
  Recipe {
    name: "long",
    scans: 20_000,
    substances: 40,
    strays: 30,
    series: 70,
    digests: ["0b3c1b5e0d752b86d231f9d7", "56ecf07c747f5cc0fdcd85be", "c2c30092138f53567cd87f89"],
  },
  Recipe {
    name: "whole daltons",
    settings: Settings { tolerance: 0, max_absence: 0 },
    scans: 3000,
    substances: 60,
    strays: 60,
    dalton: 1,
    jitter: 0,
    digests: ["6469a3864a9242a9957a48c1", "26c26166ad37e98f852b1831", "947ac317be775e69f1e03850"],
  },
  Recipe {
    name: "crowded",
    settings: Settings { tolerance: 40, max_absence: 20 },
    scans: 3000,
    substances: 80,
    strays: 40,
    dalton: 30,
    jitter: 12,
    series: 1,
    digests: ["c5b28cfa7a7376f0f5f9cbda", "07f2336c213cabd4b592ce05", "7c09a7c4358c42025f4ebd7f"],
  },
  Recipe {
    name: "large scans",
    settings: Settings { tolerance: 5, max_absence: 1 },
    scans: 200,
    substances: 4000,
    strays: 5000,
    wave: 70,
    digests: ["38c1b9b22bac099f633c01d6", "88909dd75c3de9502cf20966", "a2ed5f455e2fdc6ac3a1a37c"],
  },
  Recipe {
    name: "large numbers",
    settings: Settings { tolerance: 5000, max_absence: Int.max_value() },
    scans: 1500,
    substances: 30,
    strays: 20,
    dalton: 1 << 50,
    jitter: 900,
    max_height: 58,
    digests: ["5e6621d983bb24bebe39e6c7", "3870008922a7f2c5944db79a", "633b763cff9c15c265f3e785"],
  },
  Recipe {
    name: "any peak takes any track",
    settings: Settings { tolerance: Int.max_value(), max_absence: 2 },
    scans: 6000,
    substances: 40,
    strays: 100,
    dalton: 1 << 50,
    jitter: 1 << 40,
    max_height: 58,
    digests: ["21948dba9d5beac981376fc8", "56492cd20ebedc4de4829e3e", "84c4d0e274ca6f4dba7787ee"],
  },
]

// `ions` has each peak's mass, and its share of the height in 256ths.
data Substance { ions: List<(Int, Int)>, height: Int, age: Int = 0, life: Int }

// Only whole numbers go into a run, so that it's the same on every machine.
fn made_up_run(recipe: Recipe) -> List<List<Peak>> {
  var rng = random.new(1), substances = List<Substance>(), run = List<List<Peak>>()
  for scan in 0..recipe.scans {
    is_quiet = scan % recipe.wave >= recipe.wave - 25
    substances.retain(each => each.age < each.life and not (is_quiet and rng.below(3) == 0))
    while substances.size < recipe.substances and not is_quiet {
      substances.push(new_substance(recipe, scan, edit rng))
    }

    var peaks = List<Peak>()
    for edit substance in substances { substance.show(recipe.jitter, edit rng, edit peaks) }
    for _ in 0..rng.below(if is_quiet { 2 } else { recipe.strays }) {
      strength = rng.below(1 << rng.below(recipe.max_height))
      peaks.push(Peak { mass: rng.below(1100 * recipe.dalton), strength })
    }

    run.push(peaks.sorted_by(peak => peak.mass))
  }

  run
}

// Besides its isotopes, it may have an adduct, of a kind that changes as the run goes on.
fn new_substance(recipe: Recipe, scan: Int, edit rng: random.Rng) -> Substance {
  dalton = recipe.dalton
  mass = 80 * dalton + rng.below(900 * dalton)
  var ions: List<(Int, Int)> = [(mass, 256)]
  for k in 1..=rng.below(3) { ions.push((mass + k * dalton, rng.below(160 / k))) }
  if rng.below(2) == 0 {
    ions.push((mass + (10 + scan / 700 + rng.below(12)) * dalton, rng.below(512)))
  }

  height = rng.below(1 << rng.between(6, recipe.max_height))
  Substance { ions, height, life: 4 + rng.below(1 << rng.between(4, 8)) }
}

// Its peaks rise, fade and flicker together. Each has its own noise, and is sometimes missed.
fn Substance.show(edit self, jitter: Int, edit rng: random.Rng, edit peaks: List<Peak>) {
  @age += 1
  bell = 4096 * @age * (@life - @age) / (@life * @life)
  amount = i128(@height) * bell * bell * (900 + rng.below(200)) / (1000 << 20)
  for (mass, share) in @ions {
    mean = Int(amount * share / 256)
    strength = mean + rng.below(mean.isqrt() + 2)
    if strength < rng.below(30) or rng.below(50) == 0 { continue }
    reach = if strength < 200 { 3 * jitter } else { jitter }
    peaks.push(Peak { mass: mass + rng.between(-reach, reach), strength })
  }
}

// Each series has ten scans in a row, and most scans have a time, which may go back.
fn labels_of(scan: Int, recipe: Recipe) -> List<Text> {
  var labels = List<Text>()
  if recipe.series > 0 and scan % 7 > 0 { labels.push("time={250 * scan + scan * scan % 1000}") }
  series = scan / 10 % (recipe.series + 1)
  if series > 0 { labels.push("series=s{series}") }
  labels
}

fn text_of(run: [List<Peak>], labels: fn(Int) -> List<Text>) -> Text {
  lines = List.filled_by(run.size, scan => {
    (labels(scan) + run[scan].map(peak => "{peak.mass}:{peak.strength}")).join(" ") + "\n"
  })

  lines.join("")
}

// Returns what's wrong.
fn check(recipe: Recipe, program: Setting) -> List<Text> {
  run = made_up_run(recipe)
  (text, labeled) = (text_of(run, _ => []), text_of(run, scan => labels_of(scan, recipe)))
  io.save("run.txt", labeled, durable: false)
  Settings { tolerance, max_absence } = recipe.settings
  _ = exec.output(
    "{program} pack run.txt -o format3 --tolerance {tolerance} --max-absence {max_absence}"
  )
  io.save("format1", old_formats.pack(:one, run, recipe.settings), durable: false)
  io.save("format2", old_formats.pack(:two, run, recipe.settings), durable: false)
  var faults = List<Text>()
  for version in 1..=3 {
    digest = codec.hex(sha256.sha256(io.read("./format{version}"))[..12])
    if digest != recipe.digests[version - 1] {
      faults.push("{recipe.name}: format {version} has changed, and gives {digest}")
    }

    unpacked = exec.run("{program} unpack format{version}")
    if unpacked.output_if_ok() != (if version == 3 { labeled } else { text }).bytes {
      faults.push("{recipe.name}: format {version} doesn't unpack")
    }
  }

  faults
}

fn main() -> u8 {
  program = Env.get("PROGRAM") else fail error.other("PROGRAM isn't set")
  faults = recipes.flat_map(recipe => check(recipe, program))
  for fault in faults { Console.print(fault) }
  u8(not faults.is_empty())
}
