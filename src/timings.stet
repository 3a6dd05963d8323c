// Decodes a track's timings in whichever version of the format its archive has.

import ./archive { Version }
import ./bits { Corrupt }
import ./bounds { max_cues }
import ./cue { Cue }
import ./independent
import ./leaning
import ./plan { Plan }
import ./timeline { Timeline }
import ./version_1/independent as old_independent
import ./version_1/leaning as old_leaning

pub fn decode_alone(version: Version, coded: [u8]) -> Timeline fails Corrupt {
  claim if succeeds { result.cues.size <= max_cues }

  match version {
    :first => old_independent.decode(coded)
    :second => independent.decode(coded)
  }
}

pub fn decode_leaning(version: Version, coded: [u8], master: [Cue]) -> Timeline fails Corrupt {
  claim if succeeds { result.cues.size <= max_cues }

  match version {
    :first => old_leaning.decode(coded, master)
    :second => leaning.decode(coded, master)
  }
}

pub fn plan_of(version: Version, coded: [u8]) -> Plan fails Corrupt {
  claim if succeeds { result.is_in_bounds() }

  match version {
    :first => old_leaning.plan_of(coded)
    :second => leaning.plan_of(coded)
  }
}
