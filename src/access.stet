// Who may do what. The roles don't include one another, so that nobody can both enter a fault and
// release its notice.

// `number` is what server/members saves with each account.
pub table Role | number: Int {
  engineer     | 1
  officer      | 2
  admin        | 3
}

pub fn Role.from_number(number: Int) -> Role {
  Role.all.first_where(role => role.number == number) else panic("every account is given a role")
}
