// The stages that `pack`'s workers take each batch through.
part of main

// No stage can run on two cores at once, so more workers than this would only wait.
const max_packers = 4

type FirstStage { roster: Roster, tracks: PerSeries<Tracks> }
type LastStage { encoders: Coders<Encoder>, framer: Framer }

fn pack_on_cores(take lines: LineReader, settings: Settings, out: Output) -> TextEnd {
  workers = min(cores.count(), max_packers)
  var start = List<u8>()
  Packer { roster, scans: writer, framer } = Packer.start(settings, edit start)
  ScanWriter { tracks, masses, strengths, encoders } = take writer
  with Relay<Piece> = relay.empty_trays<Piece>(workers, max_unsaved),
      Relay<Buffer> = relay.empty_trays<Buffer>(workers, max_buffers),
      Relay<LineSource> = relay.trays(workers, LineSource { lines }),
      Relay<FirstStage> = relay.trays(workers, FirstStage { roster, tracks }),
      Relay<MassWriter> = relay.trays(workers, masses),
      Relay<PerSeries<Strengths>> = relay.trays(workers, strengths),
      Relay<LastStage> = relay.trays(workers, LastStage { encoders, framer }) {
    run_workers(workers, out, start, worker => {
      pack_batch(worker, try worker.take_turn<LineSource, Lines?>(LineSource.next))
    })

    relay.take_back<LineSource>(workers).lines.end
  }
}

data Parsed { labels: Labels, columns: Columns }
data Linked { series: Series, label_bytes: List<u8>, matches: Matches, outcome: Outcome }

fn FirstStage.link(edit self, scan: Parsed) -> Linked {
  var label_bytes = List<u8>()
  series = @roster.write(scan.labels, edit label_bytes)
  (matches, outcome) = codec.link_in_series(edit @tracks, series, scan.columns)
  Linked { series, label_bytes, matches, outcome }
}

fn pack_batch(worker: Worker, take batch: Lines) -> Piece {
  var parsed = List<Parsed>(), peaks = List<Peak>(), sequel = batch.sequel
  for line in take batch.lines {
    labels = parse_line(line, edit peaks) catch fault {
      sequel = :bad_line(BadLine { number: batch.lines_before + parsed.size + 1, fault })
      break
    }

    parsed.push(Parsed { labels, columns: Columns.of(peaks) })
  }

  links = worker.take_turn((edit first: FirstStage) => parsed.map(scan => first.link(scan)))
  var bodies = worker.take_turn((edit masses: MassWriter) => {
    links.map(link => masses.start_body(link.series, link.matches, link.outcome))
  })

  tokens = worker.take_turn((edit strengths: PerSeries<Strengths>) => {
    List.filled_by(parsed.size, i => {
      (scan, link) = (parsed[i].columns, links[i])
      strengths.at(link.series).write(scan.masses, scan.strengths, link.outcome)
    })
  })

  var bytes = empty_buffer(worker)
  worker.take_turn((edit last: LastStage) => {
    for i, edit body in bodies {
      (scan, link) = (parsed[i], links[i])
      last.encoders.for_scan(link.series).write(tokens[i], edit body)
      last.framer.add(body, scan.columns.peaks(), edit bytes, link.label_bytes, scan.labels)
    }

    if sequel is :end { last.framer.finish(edit bytes) }
  })

  Piece { bytes, sequel }
}
