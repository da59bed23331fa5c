// The two details that stop finds from dating anything.
import ./site { Item, Sort }
import ./value { Value }

// Each is spelled as its detail is.
pub type Mark = disturbed | intrusive

// On the other sort of item, a mark's name is an ordinary detail.
pub table mark_for(sort: Sort) -> Mark {
  :layer => :disturbed
  :find  => :intrusive
}

pub type Meaning = yes | no | unclear

pub fn meaning_of(given: Value) -> Meaning {
  if given.matches(Value.bare("yes")) { return :yes }
  if given.matches(Value.bare("no")) { :no } else { :unclear }
}

// Whether it's a layer that's marked as disturbed, or a find that's marked as intrusive.
pub fn is_marked(item: Item) -> Bool {
  item.details.get(mark_for(item.sort).name) is some(given) and meaning_of(given) is :yes
}
