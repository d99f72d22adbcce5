// The names of the orders that were poured most recently. Only `add` can change them.
import server/store
import ./oil { Name }

const max_names = 10_000

data Indexes { number: store.Index<Int> }

Indexes is store.Indexes<Name, Int> {
  fn add_keys(edit self, _order: Name, number: Int) { @number.add_unique(number) }
}

// Each name has the number of its pour, counting from 1. A clock could go back, or give a tie.
pub type Poured {
  pour_numbers: store.Table<Name, Int, store.InMemory, Indexes> = store.Table(),
  pour_count: Int = 0,
}

pub Poured is store.Tables { may edit }

pub fn Poured.new() -> Poured { Poured {} }

pub fn Poured.has(self, order: Name) -> Bool {
  claim result == (@pours_since(order) is not none)

  @pour_numbers.has(order)
}

pub fn Poured.add(edit self, order: Name) {
  claim @follows(old self, order)

  @pour_count += 1
  if @pour_numbers.find(it => it.number, @pour_count - max_names) is some((oldest, _)) {
    @pour_numbers.remove(oldest)
  }

  @pour_numbers.put(order, @pour_count)
}

// How many orders have been poured since this one, if it's remembered.
pub spec fn Poured.pours_since(self, order: Name) -> Int? {
  @pour_count - try @pour_numbers.row(order)
}

// **A name is remembered** from its own pour until the 10,000th one after that.
pub spec fn Poured.follows(self, before: Poured, latest: Name) -> Bool {
  every order: Name {
    if order == latest {
      @pours_since(order) == 0
    } else if before.pours_since(order) is some(since) and since + 1 != 10_000 {
      @pours_since(order) is some(now) and now == since + 1
    } else {
      @pours_since(order) is none
    }
  }
}
