// A lemma for comparing totals over two lists of links.
import ./ledger { Link }

// Leaving out links, or weighing them less, never raises a sum.
pub proof fn at_most(few: [Link], less: fn(Link) -> Int, many: [Link], more: fn(Link) -> Int) {
  require few.all_distinct(link => link), every link in many { more(link) >= 0 }
  require every link in few {
    less(link) <= 0 or (many.has(link) and less(link) <= more(link))
  }

  decreases few.size
  claim few.sum(less) <= many.sum(more)

  if few.last() is some(last) {
    if many.find(last) is some(at) {
      at_most(few[..few.size - 1], less, many.without(at), more)
    } else {
      at_most(few[..few.size - 1], less, many, more)
    }
  }
}

// Leaving out links never raises a sum.
pub proof fn of_some(few: [Link], many: [Link], weight: fn(Link) -> Int) {
  require few.all_distinct(link => link), every link in many { weight(link) >= 0 }
  require every link in few { weight(link) == 0 or many.has(link) }
  claim few.sum(weight) <= many.sum(weight)

  at_most(few, weight, many, weight)
}
