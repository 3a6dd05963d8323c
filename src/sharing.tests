import ./samples { dialogue, retimed, reworked, words }
import ./cue { Cue }

fn timelines(tracks: [List<Cue>]) -> List<Timeline> { tracks.map(cues => Timeline.of(cues)) }

fn encode_all(tracks: [Timeline]) -> List<Coded> { encode(tracks.map(track => track)) }

fn total_size(film: [Coded]) -> Int { film.sum(coded => coded.bytes.size) }

test "the template is selected as the master, wherever it stands" {
  at = each(0, 3, 7)
  template = dialogue(1, 150)
  var tracks = List.filled_by(
    7,
    seed => reworked(retimed(template, time => time + 1000 * seed), seed, jitter: 10 * seed),
  )
  tracks.insert(at, template)
  expect encode_all(timelines(tracks)).map(coded => coded.storage)
    == List.filled_by(8, i => if i == at { Storage.master } else { Storage.leaning })
}

test "the template is selected as the master among long tracks, of which only some are looked at" {
  template = dialogue(3, 600)
  var tracks = List.filled_by(11, seed => reworked(template, seed, jitter: 20 * (seed % 4)))
  tracks.insert(9, template)
  expect select_master(timelines(tracks).map(track => track)) == 9
}

test "the master is within a twentieth of the best that trying every track finds" (seed: u8) {
  template = dialogue(seed, 100)
  tracks =
    timelines(List.filled_by(6, i => reworked(template, seed + 256 * i, jitter: 30 * (i % 3))))
  best =
    List.filled_by(6, master => total_size(encode_around(master, tracks.map(track => track)))).min()
  expect 20 * total_size(encode_all(tracks)) <= 21 * (try best)
}

test "a track from another film, or with no cues, is stored independently" {
  template = dialogue(2, 200)
  coded = encode_all(timelines([template, reworked(template, 1), template, dialogue(3, 200), []]))
  expect coded.map(track => track.storage)
    == [:master, :leaning, :leaning, :independent, :independent]
}

test "a film has one master, and each track decodes from it" (tracks: List<List<Cue>>) {
  coded = encode_all(timelines(tracks))
  expect coded.count(track => track.storage is :master) == min(tracks.size, 1)
  master = coded.find_where(track => track.storage is :master) else return
  master_cues = independent.decode(coded[master].bytes).cues
  for i, track in coded {
    timeline = if track.storage is :leaning {
      leaning.decode(track.bytes, master_cues)
    } else {
      independent.decode(track.bytes)
    }

    expect timeline.in_file_order() == tracks[i]
  }
}

test "copies of a track with a cue for each word lean on it, in a few dozen bytes" {
  template = words(1, 5000, 150, has_pauses: each(false, true))
  copies = [0, 500, 2000, 60_000].map(offset => retimed(template, time => time + offset))
  coded = encode_all(timelines(copies + [retimed(template, time => (time * 960 + 500) / 1001)]))
  expect coded.count(track => track.storage is :leaning and track.bytes.size <= 24) == 4
}
