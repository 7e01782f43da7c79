// Replays a workload on a drive of its own, under one policy.
import ./drive { Drive, Geometry }
import ./flash { Block }
import ./policy { Leveling, Policy }
import ./workload { Workload }

// All that the policies have in common. With no `length`, the stream goes on until the tenth loss.
pub data Trial { geometry: Geometry, workload: Workload, length: Size? }
  where workload.fits(geometry.logical_pages())

pub table Ending | text: Str {
  tenth_loss     | "tenth loss"
  end_of_stream  | "end of stream"
  worn_out       | "worn out"
}

pub data Outcome {
  policy: Policy,
  blocks: List<Block>,
  losses: List<Size>,  // for each block that the replay retired, the writes before that
  writes: Size,
  moves: Size,
  ending: Ending,
}

// Counts every retired block, whether it started so or the replay lost it.
pub fn Outcome.retired(self) -> Size { @blocks.count(block => block.is_retired()) }

// It lists a block for each limit, in order. A block counts as retired exactly when its erases have
// reached its limit. The retired blocks are those that started so, and one more for each loss.
pub spec fn Outcome.accounts_for(self, geometry: Geometry) -> Bool {
  limits = geometry.limits
  @blocks.size == limits.size
    and every number, block in @blocks {
      block.number == number
        and block.limit == limits[number]
        and block.erases <= block.limit
        and block.is_retired() == (block.erases == limits[number])
    }
    and @retired() == geometry.retired_at_start() + @losses.size
}

// The losses are in the order of their dates, and none is later than the last write.
spec fn are_in_order(losses: [Size], writes: Int) -> Bool {
  every at, loss in losses { loss <= writes and (at == 0 or losses[at - 1] <= loss) }
}

// The tenth loss came with the last write.
spec fn has_just_lost_ten(losses: [Size], writes: Int) -> Bool {
  losses.size >= 10 and losses[9] == writes - 1
}

// The stream went on until the trial's end, unless the drive wore out, and no further.
spec fn Trial.stops_at(self, ending: Ending, losses: [Size], writes: Int) -> Bool {
  match ending {
    :end_of_stream => @length is some(length) and writes == length
    :tenth_loss => @length is none and has_just_lost_ten(losses, writes)
    :worn_out => if @length is some(length) {
      writes < length
    } else {
      losses.size < 10 or losses[9] == writes
    }
  }
}

pub fn Trial.run(self, leveling: Leveling) -> Outcome {
  claim never panics except [drive.plus_one]
  claim result.policy == leveling.policy and result.accounts_for(@geometry)
  claim are_in_order(result.losses, result.writes)
  claim @stops_at(result.ending, result.losses, result.writes)
  claim never uses Drive.write except [Trial.write_stream]

  // However worn the drive starts, no policy is judged by a tenth loss without taking a write.
  claim if result.ending == :tenth_loss { result.writes > 0 }

  // Whatever the policy, the stream begins on the trial's blocks, with the trial's initial erases.
  claim before Trial.write_stream(_, start) {
    start.flash.limits == @geometry.limits and start.flash.is_cycled(@geometry.initial_erases)
  }

  var device = Drive(@geometry, leveling)
  ending = @write_stream(edit device)
  outcome_of(device, leveling.policy, ending)
}

fn outcome_of(device: Drive, chosen: Policy, ending: Ending) -> Outcome {
  claim result.blocks == device.flash.blocks() and result.retired() == device.flash.retired.size
  claim result.losses == device.losses
    and result.writes == device.writes
    and result.moves == device.moves

  Outcome {
    policy: chosen,
    blocks: device.flash.blocks(),
    losses: device.losses,
    writes: device.writes,
    moves: device.moves,
    ending,
  }
}

fn Trial.write_stream(self, edit device: Drive) -> Ending {
  proved require @workload.fits(device.flash.pages.size())
  proved require device.writes == 0, device.losses.is_empty()
  claim never panics except [drive.plus_one]
  claim device.flash.limits == old device.flash.limits
  claim are_in_order(device.losses, device.writes)
    and @stops_at(result, device.losses, device.writes)
  claim device.flash.retired.size == old device.flash.retired.size + device.losses.size

  // The drive gets a trace's page writes in order, pass after pass, and counts each that it takes.
  claim before Drive.write(target, page) {
    if @workload is :recorded(recorded) { page == recorded.page_after(target.writes) }
  }

  var stream = @workload.stream()
  loop {
    invariant stream.follows(@workload, device.writes)
    invariant if @length is some(length) {
      device.writes <= length
    } else {
      device.losses.size < 10 or has_just_lost_ten(device.losses, device.writes)
    }

    if @length == device.writes { return :end_of_stream }
    if @length is none and device.losses.size >= 10 { return :tenth_loss }
    if not device.write(stream.next_page()) { return :worn_out }
  }
}
