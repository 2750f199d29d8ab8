// Who may do what. The roles don't include one another, so that nobody can both enter a fault and
// release its notice.
import error
import server/http { SignedIn }
import server/verbs

// `number` is what server/members saves with each account.
pub table Role | number: Int {
  engineer     | 1
  officer      | 2
  admin        | 3
}

pub fn Role.from_number(number: Int) -> Role {
  Role.all.first_where(role => role.number == number) else panic("every account is given a role")
}

// A caller who keeps the private map and the fault timeline.
pub check Engineer { pub caller: SignedIn<Text> }

pub Engineer is verbs.Caller<Text> {
  checks = ["engineer"]

  fn admit(take by: SignedIn<Text>, _given: (), edit _tx: verbs.NoDatabase) -> Engineer {
    require_role(by, [:engineer])
    Engineer { caller: by }
  }
}

// A caller who decides what the public is told.
pub check Officer { pub caller: SignedIn<Text> }

pub Officer is verbs.Caller<Text> {
  checks = ["officer"]

  fn admit(take by: SignedIn<Text>, _given: (), edit _tx: verbs.NoDatabase) -> Officer {
    require_role(by, [:officer])
    Officer { caller: by }
  }
}

// A caller who may read the drafts, to release them or to see what a fault has led to.
pub check Reviewer {}

pub Reviewer is verbs.Caller<Text> {
  checks = ["engineer_or_officer"]

  fn admit(take by: SignedIn<Text>, _given: (), edit _tx: verbs.NoDatabase) -> Reviewer {
    require_role(by, [:engineer, :officer])
    Reviewer {}
  }
}

fn require_role(caller: SignedIn<Text>, allowed: [Role]) {
  if not allowed.any(role => role.number == caller.role) {
    fail error.forbidden("Your role doesn't allow this.", code: "wrong_role")
  }
}
