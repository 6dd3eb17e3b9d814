// Codes the peaks that continue no track, as the gaps between their masses and their sizes.
import ./numbers { SizeOdds }
import ./range_coder { Decoder, Encoder, Garbled }
import /src/matching { is_ascending }
import /src/scans { Whole }

// Strays are denser in some parts of a scan, so a gap's odds depend on how wide the latest were.
pub type Strays { counts: SizeOdds, gaps: List<SizeOdds>, sizes: SizeOdds }

pub fn Strays.new() -> Strays {
  Strays { counts: SizeOdds(), gaps: List.filled(64, SizeOdds()), sizes: SizeOdds() }
}

pub simd fn Strays.write_masses(edit self, edit encoder: Encoder, masses: [Whole]) {
  @counts.write(edit encoder, u64(masses.size))
  var previous = 0, usual_gap = 0
  for mass in masses {
    @gaps[u64(usual_gap).bit_width()].write(edit encoder, u64(mass - previous))
    usual_gap = averaged(usual_gap, mass - previous)
    previous = mass
  }
}

pub simd fn Strays.read_masses(edit self, edit decoder: Decoder) -> List<Whole> fails Garbled {
  claim if succeeds { is_ascending(result) }

  var masses = List<Whole>(), previous: Whole = 0, usual_gap = 0
  for _ in 0..@counts.read_above(edit decoder, 0) {
    invariant is_ascending(masses) and every earlier in masses { earlier <= previous }

    mass = @gaps[u64(usual_gap).bit_width()].read_above(edit decoder, previous)
    masses.push(mass)
    usual_gap = averaged(usual_gap, mass - previous)
    previous = mass
  }

  masses
}

pub inline fn Strays.write_size(edit self, edit encoder: Encoder, strength: Whole) {
  @sizes.write(edit encoder, u64(strength))
}

pub inline fn Strays.read_size(edit self, edit decoder: Decoder) -> Whole fails Garbled {
  @sizes.read_above(edit decoder, 0)
}

fn averaged(usual_gap: Whole, gap: Whole) -> Whole { usual_gap + ((gap - usual_gap) >> 3) }
