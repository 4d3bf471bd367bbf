// The variables through which one object can be reached.
import ./graph { Value, Variable }

// A list is one that has the object among its items. For a loop, it's the items that are left.
pub type Role = object | list

// In order, so that equal sets are equal
pub type Holders { pub readonly roles: List<(Variable, Role)> }

pub fn Holders.new(variable: Variable, role: Role = :object) -> Holders {
  Holders { roles: [(variable, role)] }
}

pub fn Holders.is_empty(self) -> Bool { @roles.is_empty() }

pub fn Holders.role(self, variable: Variable) -> Role? {
  @roles.first_where(((holder, _)) => holder == variable).map(((_, role)) => role)
}

pub fn Holders.role_of(self, value: Value) -> Role? {
  if value is :held(variable) { @role(variable) } else { none }
}

pub fn Holders.setting(self, variable: Variable, role: Role?) -> Holders {
  var roles = @roles.filter(((holder, _)) => holder != variable)
  if role is some(given) { roles.push((variable, given)) }
  Holders { roles: roles.sorted_by(((holder, _)) => holder) }
}

pub fn Holders.retain(edit self, is_kept: fn(Variable) -> Bool) {
  @roles.retain(((holder, _)) => is_kept(holder))
}

Holders is Equal
