// Turns each scan of a run into bytes, and back. A Codec learns from every scan, so the one that
// decodes a run has to see the same scans in the same order as the one that encoded it.
import ./range_coder { Decoder, Encoder, Garbled }
import ./scans { Peak, Whole }
import ./strays { Strays }

pub type Codec { strays: Strays, stray_masses: List<Whole> = [] }

pub fn Codec.new() -> Codec { Codec { strays: Strays() } }

// The peaks have to be in order of mass.
pub fn Codec.encode(edit self, peaks: [Peak]) -> List<u8> {
  var encoder = Encoder()
  @strays.write_masses(edit encoder, peaks.map(peak => peak.mass))
  for peak in peaks { @strays.write_size(edit encoder, peak.strength) }
  encoder.finish()
}

// Replaces `peaks` with the scan that the bytes hold.
pub fn Codec.decode(edit self, bytes: [u8], edit peaks: List<Peak>) fails Garbled {
  var decoder = Decoder(bytes)
  @strays.read_masses(edit decoder, edit @stray_masses)
  peaks.clear()
  for mass in @stray_masses {
    peaks.push(Peak { mass, strength: @strays.read_size(edit decoder) })
  }
}
