// The first reference to pass fixes the size of the pictures, for itself and every later shot.
part of logbook

// Returns the first reference that passed with its size saved, once none before it can still pass.
// Counts come in any order, and that mustn't decide which is first.
pub fn Logbook.find_sizing(self) -> Sizing? {
  claim every number in 0..@details.size {
    (result?.number == number)
      == (@can_fix_size(number) and every earlier in 0..number {
        not @can_fix_size(earlier) and not @is_pending_reference(earlier)
      })
  }

  claim if result is some(first) { @details.get(first.number)?.finding?.size == first.size }

  for number, details in @details {
    if @is_pending_reference(number) { return none }
    if @can_fix_size(number) { return Sizing { number, size: try details.finding?.size } }
  }

  none
}

pub fn Logbook.can_fix_size(self, number: Int) -> Bool {
  @ledger.shots.get(number)?.stage == :passed and @details[number].finding?.size is not none
}

fn Logbook.is_pending_reference(self, number: Int) -> Bool {
  @ledger.shots.get(number) == Shot { subject: :reference, stage: :fired }
}

// True if this shot may have no count from pictures of this size.
pub fn Logbook.rules_out_size(self, number: Int, size: PictureSize) -> Bool {
  @sizing is some(first) and number >= first.number and size != first.size
}

// True if this shot's count is from pictures of another size than the first reference's before it.
pub fn Logbook.has_odd_size(self, number: Int) -> Bool {
  @details.get(number)?.finding is some(Finding { atoms: some(_), size: some(size), .. })
    and @rules_out_size(number, size)
}
