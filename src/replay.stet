// Replays a workload on a new drive, under one policy.
import ./drive { Drive, Geometry }
import ./flash { Block }
import ./policy { Leveling, Policy }
import ./workload { Workload }

// All that the policies have in common. With no `length`, the stream goes on until the tenth loss.
pub data Trial { geometry: Geometry, workload: Workload, length: Size? }
  where workload.page_count() == geometry.data_blocks * geometry.pages_per_block

pub table Ending | text: Str {
  tenth_loss     | "tenth loss"
  end_of_stream  | "end of stream"
  worn_out       | "worn out"
}

pub data Outcome {
  policy: Policy,
  blocks: List<Block>,
  losses: List<Size>,  // for each retired block, the writes before it was retired
  writes: Size,
  moves: Size,
  ending: Ending,
}

pub fn Trial.run(self, leveling: Leveling) -> Outcome {
  var device = Drive(@geometry, leveling)
  ending = @write_stream(edit device)
  Outcome {
    policy: leveling.policy,
    blocks: device.flash.blocks(),
    losses: device.losses,
    writes: device.writes,
    moves: device.moves,
    ending,
  }
}

fn Trial.write_stream(self, edit device: Drive) -> Ending {
  var stream = @workload.stream()
  loop {
    if @length == device.writes { return :end_of_stream }
    if @length is none and device.losses.size >= 10 { return :tenth_loss }
    if not device.write(stream.next_page()) { return :worn_out }
  }
}
