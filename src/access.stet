// Who may do what. The roles don't include one another, so that nobody can both enter a fault and
// release its notice.
import error
import server/http { SignedIn }
import server/members
import server/verbs

// `number` is what server/members saves with each account. For an admin it's the lowest: each new
// one gets a higher number, and the library lets an admin remove only those whose number is lower.
pub table Role | number: Int {
  engineer     | 1
  officer      | 2
  admin        | 3
}

pub fn Role.from_number(number: Int) -> Role {
  if number >= Role.admin.number { return :admin }
  Role.all.first_where(role => role.number == number) else panic("every account is given a role")
}

// The number for an admin who's added now. The order of `staff` can't stand in for it, since that
// follows the clock, which may have been set back.
pub fn next_admin_number(staff: [members.Member]) -> Int {
  claim result >= Role.admin.number and every member in staff { result > member.role }

  highest = staff.map(member => member.role).max() else return Role.admin.number
  max(highest + 1, Role.admin.number)
}

// A caller who keeps the private map and the fault timeline.
pub check Engineer { pub caller: SignedIn<Text> }

pub Engineer is verbs.Caller<Text> {
  checks = ["engineer"]

  fn admit(take by: SignedIn<Text>, _given: (), edit _tx: verbs.NoDatabase) -> Engineer {
    require_role(by, [:engineer])
    Engineer { caller: by }
  }
}

// A caller who decides what the public is told.
pub check Officer { pub caller: SignedIn<Text> }

pub Officer is verbs.Caller<Text> {
  checks = ["officer"]

  fn admit(take by: SignedIn<Text>, _given: (), edit _tx: verbs.NoDatabase) -> Officer {
    require_role(by, [:officer])
    Officer { caller: by }
  }
}

// A caller who may read the drafts, to release them or to see what a fault has led to.
pub check Reviewer {}

pub Reviewer is verbs.Caller<Text> {
  checks = ["engineer_or_officer"]

  fn admit(take by: SignedIn<Text>, _given: (), edit _tx: verbs.NoDatabase) -> Reviewer {
    require_role(by, [:engineer, :officer])
    Reviewer {}
  }
}

fn require_role(caller: SignedIn<Text>, allowed: [Role]) {
  if not allowed.any(role => role.number == caller.role) {
    fail error.forbidden("Your role doesn't allow this.", code: "wrong_role")
  }
}
