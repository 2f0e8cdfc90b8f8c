// The XOR code, on one stripe of the array.
//
// A stripe has the same few bytes of every block, so it's a small array of its own, which one core
// can work on. Its bytes are each disk's slots in turn.
part stripe_rules, proofs/stripe, proofs/rebuild

import ./blocks { byte_in, lies_between }
import ./layout
import ./league { League, Round, Team }
import ./source { Source }
import ./tally { Tally, share, xor_into, xor_into_block }
import ./zigzag { Step }

// It has `width` bytes of each block, and its data is the array's contents from `start` on.
pub data Stripe { league: League, width: Size, start: Size }

pub data Audit { is_as_written: Bool, parity_agrees: Bool }

// Fills a blank stripe. Each disk's blocks are tallied while they're still in the cache.
pub fn Stripe.write<S: Source>(self, edit bytes: [u8], take contents: S) {
  require bytes.size == layout.block_count(@league) * @width, @start <= contents.size()
  claim @holds(bytes, contents.whole()) and @has_right_parity(bytes)

  spec whole = contents.whole()
  var tally = Tally(@league, @width), at = @start
  for round in 0..@league.round_count() {
    invariant tally.league == @league and tally.width == @width
    invariant every team in 0..@league.member_count() {
      every i in 0..@width { tally.sum(team, i) == @xor_of(bytes, team, i, [team], round) }
    }

    invariant contents.whole() == whole and at == min(@start + @data_before(round), whole.size)
    invariant @holds_up_to(bytes, whole, @data_before(round))

    spec before = bytes
    @fill_disk(edit bytes, round, edit contents, edit at)
    proof earlier_disks_stay(self, before, bytes, whole, round)
    proof holds_one_more(self, bytes, whole, round)
    @tally_data(edit tally, bytes, round)
  }

  proof disk_fits(self, 0)
  @store_parity(edit bytes, tally.into_sums())
}

// Fills a disk's data blocks with the contents from `at` on, and moves `at` past them.
inline fn Stripe.fill_disk<S: Source>(
  self,
  edit bytes: [u8],
  round: Round,
  edit contents: S,
  edit at: Size,
) {
  spec whole = (old contents).whole()
  proved require bytes.size == @size(), round < @league.round_count()
  proved require at == min(@start + @data_before(round), whole.size)
  claim contents.whole() == whole and at == min(@start + @data_before(round + 1), whole.size)
  claim @disk_holds(bytes, whole, round)
  claim differ_within(old bytes, bytes, @disk_start(round), @disk_start(round + 1))

  edit piece = data_in(edit bytes, self, round).first_items(contents.size() - at)
  contents.fill(at, edit piece)
  at += piece.size
}

inline fn Stripe.tally_data(self, edit tally: Tally, bytes: [u8], round: Round) {
  proved require bytes.size == @size(), round < @league.round_count()
  proved require tally.league == @league, tally.width == @width
  claim tally.league == @league and tally.width == @width
  claim every team in 0..@league.member_count() {
    every i in 0..@width {
      tally.sum(team, i)
        == (old tally).sum(team, i)
          ^ if team == round { 0 } else { @byte_of(bytes, team, round, i) }
    }
  }

  spec before = tally
  tally.add_data(round, data_in(bytes, self, round))
  prove every team in 0..@league.member_count() {
    every i in 0..@width {
      tally.sum(team, i)
        == before.sum(team, i) ^ if team == round { 0 } else { @byte_of(bytes, team, round, i) }
    }
  } by {
    shares_are_bytes(self, bytes, round, team, i)
  }
}

// Stores each member's sum as its parity.
inline fn Stripe.store_parity(self, edit bytes: [u8], sums: [u8]) {
  proved require every team in 0..@league.member_count() {
    every i in 0..@width {
      byte_in(sums, @width, team, i) == @xor_of(bytes, team, i, [team], @league.round_count())
    }
  }

  claim @has_right_parity(bytes)
  claim @has_same_data(old bytes, bytes)

  spec dealt = bytes
  for keeper in 0..@league.member_count() {
    invariant @has_stored(dealt, bytes, sums, keeper)

    spec before = bytes
    @put_block(edit bytes, keeper, @league.parity_round(keeper), sums.chunk(keeper, @width))
    proof data_stays(self, before, bytes, keeper)
  }

  prove every team in 0..@league.member_count() {
    every i in 0..@width {
      @byte_of(bytes, team, team, i) == @xor_of(bytes, team, i, [team], @league.round_count())
    }
  } by {
    sums_are_parity(self, dealt, bytes, sums, team, i)
  }
}

// Sets one block, and leaves the rest alone.
inline fn Stripe.put_block(self, edit bytes: [u8], team: Team, disk: Round, block: [u8]) {
  proved require disk < @league.round_count(), @league.has_block(team, disk)
  spec changed = layout.slot_of(@league, team, disk)
  spec from = @block_start(disk, changed)
  claim block.size == @width and differ_within(old bytes, bytes, from, from + @width)
  claim every round in 0..@league.round_count() {
    every slot in 0..layout.slots_per_disk(@league) {
      every i in 0..@width {
        @cell(bytes, round, slot, i)
          == if round == disk and slot == changed {
            block[i]
          } else {
            @cell(old bytes, round, slot, i)
          }
      }
    }
  }

  spec before = bytes
  block_in(edit bytes, self, team, disk).copy_from(block)
  prove every round in 0..@league.round_count() {
    every slot in 0..layout.slots_per_disk(@league) {
      every i in 0..@width {
        @cell(bytes, round, slot, i)
          == if round == disk and slot == changed {
            block[i]
          } else {
            @cell(before, round, slot, i)
          }
      }
    }
  }
}

// Returns the first `size` bytes of the data, for a stripe that has all of it.
pub fn Stripe.read(self, bytes: [u8], size: Size) -> List<u8> {
  proved require bytes.size == @size(), @start == 0, size <= @data_size()
  claim result.size == size and @holds(bytes, result)

  var contents = List<u8>()
  contents.reserve(size)
  for round in 0..@league.round_count() {
    invariant contents.size == min(@data_before(round), size)

    piece = data_in(bytes, self, round).first_items(size - contents.size)
    prove every at in contents.size..contents.size + piece.size {
      bytes.get(@position_of(at)) == piece[at - contents.size]
    } by {
      locate(self, at, round)
    }

    contents.extend(piece)
  }

  contents
}

pub fn Stripe.wipe(self, edit bytes: [u8], disk: Round) {
  claim @is_wiped(old bytes, bytes, disk)

  disk_in(edit bytes, self, disk).fill(0)
}

// Follows a plan for the lost disks, without reading them.
pub fn Stripe.rebuild(self, edit bytes: [u8], lost: [Round], plan: [Step]) {
  require bytes.size == layout.block_count(@league) * @width
  proved require zigzag.is_rescue(@league, lost, plan)
  claim @is_rebuilt(old bytes, bytes, lost)

  var tally = Tally(@league, @width)
  for round in 0..@league.round_count() {
    invariant @is_tallied(tally, bytes, lost, round)

    if not lost.has(round) { @tally_disk(edit tally, bytes, round) }
  }

  // A member's blocks XOR to zero, so the sum of those it has is the sum of those it lacks.
  var lacking = tally.into_sums()
  spec smashed = bytes
  proof starts_rebuilding(self, smashed, lacking, lost, plan)
  for done, step in plan {
    // The blocks so far are back, and a member that still lacks any has the sum of the rest.
    invariant @is_rebuilding(smashed, bytes, lacking, lost, plan, done)

    spec before = bytes
    spec lacked = lacking
    @take_step(edit bytes, edit lacking, step)
    proof keeps_rebuilding(self, smashed, before, bytes, lacked, lacking, lost, plan, done)
  }

  proof ends_rebuilt(self, smashed, bytes, lacking, lost, plan)
}

// Restores a block from its team's sum, and counts it in the opponent's.
inline fn Stripe.take_step(self, edit bytes: [u8], edit lacking: [u8], step: Step) {
  proved require step.round < @league.round_count(), @league.has_block(step.team, step.round)
  claim every team in 0..@league.member_count() {
    every i in 0..@width {
      @took_step(step, old bytes, bytes, old lacking, lacking, team, i)
    }
  }

  spec before = bytes
  spec lacked = lacking
  @put_block(edit bytes, step.team, step.round, lacking.chunk(step.team, @width))
  prove every i in 0..@width {
    @cell(bytes, step.round, layout.slot_of(@league, step.team, step.round), i)
      == byte_in(lacked, @width, step.team, i)
  }

  opponent = @league.opponent(step.team, step.round)
  if @league.is_member(opponent) {
    block = block_in(bytes, self, step.team, step.round)
    xor_into_block(edit lacking, @width, opponent, block)
  }

  prove every team in 0..@league.member_count() {
    every i in 0..@width { @took_step(step, before, bytes, lacked, lacking, team, i) }
  } by {
    prove every round in 0..@league.round_count() {
      @byte_of(bytes, team, round, i)
        == if round == step.round and (team == step.team or team == opponent) {
          byte_in(lacked, @width, step.team, i)
        } else {
          @byte_of(before, team, round, i)
        }
    }
  }
}

// Works out a team's block as the XOR of its others.
pub fn Stripe.restore(self, edit bytes: [u8], step: Step) {
  require step.round < @league.round_count(), @league.has_block(step.team, step.round)
  claim @is_restored(old bytes, bytes, step)

  var sum = List.filled(@width, u8(0))
  for round in 0..@league.round_count() {
    invariant every i in 0..@width { sum[i] == @xor_of(bytes, step.team, i, [step.round], round) }

    if round != step.round and @league.has_block(step.team, round) {
      block = block_in(bytes, self, step.team, round)
      prove every i in 0..@width { block[i] == @byte_of(bytes, step.team, round, i) }
      xor_into(edit sum, block)
    }
  }

  @put_block(edit bytes, step.team, step.round, sum)
}

// Compares every byte with the original, and works out the parity afresh, in one pass.
pub fn Stripe.audit<S: Source>(self, bytes: [u8], take original: S) -> Audit {
  proved require bytes.size == @size(), @start <= original.whole().size
  claim result.is_as_written == @holds(bytes, original.whole())
  claim result.parity_agrees == @has_right_parity(bytes)

  spec contents = original.whole()
  var tally = Tally(@league, @width), at = @start, is_as_written = true
  for round in 0..@league.round_count() {
    invariant @is_tallied(tally, bytes, [], round)
    invariant is_as_written == @holds_up_to(bytes, contents, @data_before(round))

    @tally_disk(edit tally, bytes, round)
    if not @matches_disk(bytes, round, edit original, edit at) { is_as_written = false }
    proof holds_one_more(self, bytes, contents, round)
  }

  proof parity_cancels(self, bytes)
  Audit { is_as_written, parity_agrees: tally.is_zero() }
}

inline fn Stripe.tally_disk(self, edit tally: Tally, bytes: [u8], round: Round) {
  proved require bytes.size == @size(), round < @league.round_count()
  proved require tally.league == @league, tally.width == @width
  claim tally.league == @league and tally.width == @width
  claim every team in 0..@league.member_count() {
    every i in 0..@width {
      tally.sum(team, i) == (old tally).sum(team, i) ^ @byte_of(bytes, team, round, i)
    }
  }

  spec before = tally
  tally.add_disk(round, disk_in(bytes, self, round))
  prove every team in 0..@league.member_count() {
    every i in 0..@width {
      tally.sum(team, i) == before.sum(team, i) ^ @byte_of(bytes, team, round, i)
    }
  } by {
    shares_are_bytes(self, bytes, round, team, i)
  }
}

// Compares a disk's data with the contents from `at` on, and moves `at` past it.
inline fn Stripe.matches_disk<S: Source>(
  self,
  bytes: [u8],
  round: Round,
  edit original: S,
  edit at: Size,
) -> Bool {
  spec contents = (old original).whole()
  proved require bytes.size == @size(), round < @league.round_count()
  proved require at == min(@start + @data_before(round), contents.size)
  claim original.whole() == contents and at == min(@start + @data_before(round + 1), contents.size)
  claim result == @disk_holds(bytes, contents, round)

  piece = data_in(bytes, self, round).first_items(original.size() - at)
  is_same = original.matches(at, piece)
  at += piece.size
  is_same
}

fn disk_in(bytes: [u8], stripe: Stripe, round: Round) -> edit [u8] {
  bytes.chunk(round, layout.slots_per_disk(stripe.league) * stripe.width)
}

// A disk's blocks, without its parity.
fn data_in(bytes: [u8], stripe: Stripe, round: Round) -> edit [u8] {
  disk_in(edit bytes, stripe, round)[layout.first_data_slot(stripe.league, round) * stripe.width..]
}

pub fn block_in(bytes: [u8], stripe: Stripe, team: Team, round: Round) -> edit [u8] {
  disk_in(edit bytes, stripe, round).chunk(layout.slot_of(stripe.league, team, round), stripe.width)
}
