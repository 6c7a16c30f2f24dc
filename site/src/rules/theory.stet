// What the player believes so far.
import ./equipment { Pair, Shelf, Treatment, treatment_count }
import ./world { Role }

pub data Theory { roles: [Role?; treatment_count] = [none; treatment_count], sunny: Shelf? = none }

pub fn Theory.role_of(self, treatment: Treatment) -> Role? { @roles[Int(treatment)] }

pub fn Theory.name(edit self, treatment: Treatment, role: Role?) { @roles[Int(treatment)] = role }

pub fn Theory.named(self, role: Role) -> List<Treatment> {
  Treatment.all.filter(treatment => @role_of(treatment) == role)
}

// There's a pair only while exactly two treatments are said to need a partner.
pub fn Theory.pair(self) -> Pair? {
  [first, second] = @named(:partner) else return none
  Pair { first, second }
}

// Makes these two the pair, in place of any others.
pub fn Theory.name_pair(edit self, pair: Pair) {
  for treatment in @named(:partner) { @name(treatment, none) }
  @name(pair.first, :partner)
  @name(pair.second, :partner)
}

test "a pair takes exactly two partners, and a new pair replaces the old" {
  var theory = Theory {}
  theory.name(:chill, :partner)
  expect theory.pair() is none
  theory.name(:shade, :partner)
  expect theory.pair() == Pair { first: :shade, second: :chill }
  theory.name(:snails, :partner)
  expect theory.pair() is none

  theory.name_pair(Pair { first: :current, second: :snails })
  expect theory.named(:partner) == [:current, :snails]
  expect theory.role_of(:shade) is none and theory.role_of(:chill) is none
}
