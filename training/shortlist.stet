// The few merges that look cheapest for one cluster. When its partner is merged away, the next one
// can usually be found here, without searching all the clusters again.

const capacity = 8

// `cost` is only a lower bound unless it's exact.
pub data Entry { cost: Int, partner: u32, is_exact: Bool }

// The earlier partner wins a tie.
pub inline fn Entry.is_before(self, other: Entry) -> Bool {
  @cost < other.cost or (@cost == other.cost and @partner < other.partner)
}

// Such a bound would have other merges passed over, with no sign but this one.
pub fn bound_is_too_high() -> never { panic("a merge's lower bound is above its exact cost") }

pub inline fn Entry.made_exact(self, cost: Int) -> Entry {
  if @cost > cost { bound_is_too_high() }
  Entry { cost, partner: @partner, is_exact: true }
}

const no_limit = Entry { cost: Int.max_value(), partner: 0, is_exact: false }

// The entries are in order. No merge that was added and then left out comes before `limit`.
pub type Shortlist {
  entries: [Entry; capacity],
  size: Int where 0 <= it <= capacity,
  pub readonly limit: Entry,
}
  claim every at in 0..@size {
    @entries[at].cost <= @limit.cost
      and every earlier in 0..at { @entries[earlier].cost <= @entries[at].cost }
  }

pub spec fn Shortlist.listed(self) -> List<Entry> { @entries[..@size] }

// The least that a merge with this partner may cost, as far as the list says.
pub spec fn Shortlist.bound_for(self, partner: Int) -> Int {
  opaque

  claim @front().cost <= result <= @limit.cost
  claim every entry in @listed() { entry.partner != partner or result <= entry.cost }
  claim result == @limit.cost
    or any entry in @listed() { entry.partner == partner and entry.cost == result }

  @listed().first_where(entry => entry.partner == partner)?.cost else @limit.cost
}

pub fn Shortlist.new() -> Shortlist {
  claim result.is_exhausted() and result.listed() == []

  Shortlist { entries: [no_limit; capacity], size: 0, limit: no_limit }
}

// Whether the entry would come first.
pub inline fn Shortlist.is_beaten_by(self, entry: Entry) -> Bool {
  @size == 0 or entry.is_before(@entries[0])
}

pub fn Shortlist.add(edit self, entry: Entry) {
  claim every listed in @listed() { listed == entry or (old self).listed().has(listed) }
  claim @bound_for(entry.partner) <= entry.cost and @limit.cost <= old @limit.cost
  claim every partner: Size { @bound_for(partner) <= (old self).bound_for(partner) }
  claim @front().cost >= min((old self).front().cost, entry.cost)
  claim if entry.is_exact { @bound_count() <= (old self).bound_count() }
  claim if (old self).work_left() == 0 and (entry.is_exact or not (old self).is_beaten_by(entry)) {
    @work_left() == 0
  }

  if not entry.is_before(@limit) { return }
  if @size == capacity {
    if @entries[capacity - 1].is_before(entry) {
      @limit = entry
      return
    }

    @size -= 1
    @limit = @entries[@size]
  }

  var at = @size
  while at > 0 and entry.is_before(@entries[at - 1]) {
    @entries[at] = @entries[at - 1]
    at -= 1
  }

  @entries[at] = entry
  @size += 1
  prove @entries[..@size] == (old @entries)[..at] + [entry] + (old @entries)[at..@size - 1]
}

pub fn Shortlist.retain(edit self, is_kept: fn(Entry) -> Bool) {
  claim @entries[..@size] == (old @entries)[..old @size].filter(entry => is_kept(entry))

  var kept = 0
  for at in 0..@size {
    @entries[kept] = @entries[at]
    kept += Int(is_kept(@entries[at]))
  }

  @size = kept
}

// Whether it's empty, and nothing was left out of it.
pub fn Shortlist.is_exhausted(self) -> Bool { @size == 0 and @limit == no_limit }

// The most corrections and searches that it can take for the front to be exact, or for none to be
// left.
pub spec fn Shortlist.work_left(self) -> Int {
  claim result >= 0

  if @is_exhausted() or (@size > 0 and @entries[0].is_exact) { 0 } else { 1 + @bound_count() }
}

spec fn Shortlist.bound_count(self) -> Int { @entries[..@size].count(entry => not entry.is_exact) }

pub fn Shortlist.is_empty(self) -> Bool { @size == 0 }

// No merge that was added comes before this, even if it was left out.
pub inline fn Shortlist.front(self) -> Entry {
  if @size == 0 { @limit } else { @entries[0] }
}

pub fn Shortlist.correct_front(edit self, exact_cost: Int) {
  spec corrected = Entry { cost: exact_cost, partner: (old self).front().partner, is_exact: true }
  require not @is_empty()
  claim every listed in @listed() { listed == corrected or (old self).listed().has(listed) }
  claim @limit.cost <= old @limit.cost
  claim every partner: Size {
    @bound_for(partner)
      <= if partner == corrected.partner { exact_cost } else { (old self).bound_for(partner) }
  }

  claim if not (old self).front().is_exact { @work_left() < (old self).work_left() }

  exact = @entries[0].made_exact(exact_cost)
  @retain(entry => entry.partner != exact.partner)
  @add(exact)
}
