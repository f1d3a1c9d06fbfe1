// Who may do what. All of the shop's staff may read everything. A handler that writes takes a
// `Sales`, an `Operator` or, for a manager, an `http.Staff`.
import error
import server/http { SignedIn }
import server/verbs

// A member's account stores the rank, so don't renumber these.
pub table Role | rank: Int {
  sales        | 1
  operator     | 2
  manager      | 3
}

pub fn role_ranked(rank: Int) -> Role? { Role.all.first_where(role => role.rank == rank) }

// Whether someone of this rank may do a role's work. A manager may do anyone's.
pub fn works_as(rank: Int, role: Role) -> Bool { rank == role.rank or rank == Role.manager.rank }

pub check Sales { pub caller: SignedIn<Text> }

pub Sales is verbs.Caller<Text> {
  checks = ["sales"]
  fn admit(take by: SignedIn<Text>, _given: (), edit _tx: verbs.NoDatabase) -> Sales {
    if not works_as(by.role, :sales) { fail error.forbidden("that's a job for sales") }
    Sales { caller: by }
  }
}

pub check Operator { pub caller: SignedIn<Text> }

pub Operator is verbs.Caller<Text> {
  checks = ["operator"]
  fn admit(take by: SignedIn<Text>, _given: (), edit _tx: verbs.NoDatabase) -> Operator {
    if not works_as(by.role, :operator) { fail error.forbidden("that's an operator's job") }
    Operator { caller: by }
  }
}
