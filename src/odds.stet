// Learns how likely each symbol is in each context. Symbols are only counted as they pass, and a
// context's shares are dealt again once it has seen enough to be worth new tables.

pub const context_count = 64
pub const state_bits = 9
pub const state_count = 1 << state_bits

pub type Context = Int where 0 <= it < context_count
pub type Symbol = Int where 0 <= it < 16

// How many of the coder's states belong to each symbol. Each has at least one, so that it can
// always be coded, and they add up to `state_count`.
pub type Shares = [Int; 16]

// `fresh` has the counts since each context's last deal, and `settled` those from before. Once a
// run is under way, only a quarter of its blocks are counted, as `dice` says.
pub type Odds {
  fresh: [u32; context_count * 16] = [0; context_count * 16],
  settled: [u32; context_count * 16] = [0; context_count * 16],
  pub readonly is_counting: Bool = true,
  dice: u64 = 0,
  reviewed: Size = 0,
  unreviewed: Size = 0,
}

const always_counted = 500_000
const max_between_reviews = 16_384

// Counts are halved above this, so that old symbols fade.
const max_settled = 131_072

pub fn Odds.new() -> Odds { Odds {} }

// The lowest ten bits of `entry` are 16 times the context, plus the symbol. No count gets near 2^32
// between reviews.
pub inline fn Odds.count(edit self, entry: u32) { @fresh[entry & 1023] +%= 1 }

pub inline fn Odds.count_all(edit self, entries: [u32]) {
  if not @is_counting { return }
  for entry in entries { @count(entry) }
}

// Call this after each block of symbols. It passes on the shares of each context that has new ones.
pub fn Odds.review(edit self, block_size: Size, deal: fn(Context, Shares)) {
  if @is_counting { @unreviewed += block_size }
  @dice +%= 0x9e37_79b9_7f4a_7c15
  @is_counting = @reviewed < always_counted or @dice >> 62 == 0
  if @unreviewed <= min(@reviewed / 8, max_between_reviews) { return }
  @reviewed = min(@reviewed + @unreviewed, always_counted)
  @unreviewed = 0
  for context in 0..context_count {
    edit fresh = @fresh[16 * context..16 * context + 16]
    edit settled = @settled[16 * context..16 * context + 16]
    (fresh_total, settled_total) = (fresh.sum(n => Int(n)), settled.sum(n => Int(n)))
    if fresh_total < 8 + settled_total / 2 { continue }
    fading = Int(fresh_total + settled_total > max_settled)
    for symbol in 0..16 {
      settled[symbol] = (settled[symbol] + fresh[symbol]) >> fading
    }

    fresh.fill(0)
    deal(context, shares_of(settled))
  }
}

// Small symbols are taken to be likelier, until the counts say otherwise.
const prior: [Int; 16] = [12, 12, 10, 8, 6, 4, 3, 2, 2, 1, 1, 1, 1, 1, 1, 2]

pub const first_shares = shares_of([u32(0); 16])

fn shares_of(counts: [u32]) -> Shares {
  require counts.size == 16

  // Every symbol can be coded, however lopsided the counts are.
  claim result.sum() == state_count and every share in result { share >= 1 }

  var weights = prior, shares = [0; 16], likeliest = 0
  for symbol in 0..16 {
    invariant 0 <= likeliest <= symbol
      and likeliest < 16
      and every each in 0..symbol { weights[each] <= weights[likeliest] }
    invariant every weight in weights { weight >= 1 }

    weights[symbol] += 16 * Int(counts[symbol])
    if weights[symbol] > weights[likeliest] { likeliest = symbol }
  }

  total = weights.sum()
  prove total <= 16 * weights[likeliest]
  for symbol in 0..16 {
    invariant every each in 0..symbol { shares[each] >= 1 }
    invariant symbol <= likeliest or shares[likeliest] >= state_count / 16
    invariant (shares[..symbol].sum() - symbol) * total <= weights[..symbol].sum() * state_count

    shares[symbol] = max((weights[symbol] * state_count + total / 2) / total, 1)
  }

  prove shares.sum() <= state_count + 16

  shares[likeliest] += state_count - shares.sum()
  shares
}

// Returns the symbol that owns each state. A symbol's states are spread evenly, since the code is
// only as short as its shares promise if they are.
pub fn owners(shares: Shares) -> [u8; state_count] {
  var starts = [u16(0); state_count + 1], symbols = [u8(0); state_count]
  each_place(shares, (_, place) => { starts[place + 1] += 1 })
  for place in 1..state_count { starts[place] += starts[place - 1] }
  each_place(shares, (symbol, place) => {
    symbols[starts[place]] = u8(symbol)
    starts[place] += 1
  })

  symbols
}

// A symbol with one share is usually rarer than that, and the last states are the least visited.
inline fn each_place(shares: Shares, visit: fn(Symbol, Int)) {
  for symbol in 0..16 {
    stride = (state_count << 16) / shares[symbol]
    first = if shares[symbol] == 1 { stride - 1 } else { stride / 2 }
    for k in 0..shares[symbol] { visit(symbol, (first + k * stride) >> 16) }
  }
}
