// What agents ask about a book: which rights are free, and which contracts block an offer. The
// replies never have a contract's terms.
import json { Json }
import server/db { Tx }
import server/http
import ./access { Agent }
import ./codes { Rights }
import ./contracts { Contract }
import ./register { Offer }
import ./routes
import ./storage

pub fn add_routes(edit router: routes.Router) {
  routes.query(edit router, "GET /books/:book_id/free", show_free)
  routes.query(edit router, "GET /books/:book_id/blockers", show_blockers)
}

// Reads a query such as ?languages=de&territories=AT,CH. A list that's left out means all codes.
data Question {
  languages: List<Text> = [],
  territories: List<Text> = [],
  formats: List<Text> = [],
  from: Text? = none,
  until: Text? = none,
  exclusive: Bool = true,
  under: Int? = none,
}

// An empty `under=` is refused, since reading it as none would ask about the publisher instead.
// So is an empty date, which would ask about more days.
Question is http.Query { null_is_none = false }

fn split_codes(values: [Text]) -> List<Text> {
  if values.is_empty() { return [codes.wildcard] }
  values.flat_map(value => value.split(',').map(code => Text(code)))
}

fn Question.offer(self, agent: Agent, edit tx: Tx, book_id: Int) -> Offer {
  rights = Rights {
    languages: split_codes(@languages),
    territories: split_codes(@territories),
    formats: split_codes(@formats),
    from: @from,
    until: @until,
  }

  grantor = contracts.grantor_chain(agent, edit tx, book_id, @under)
  Offer { grantor, exclusive: @exclusive, scope: rights.scope() }
}

data Free is Json { free: List<Rights> }

fn show_free(agent: Agent, edit tx: Tx, book_id: Int, question: Question) -> Free {
  offer = question.offer(agent, edit tx, book_id)
  Free { free: storage.load_masked(agent, edit tx, book_id).free(offer).map(codes.abbreviate) }
}

data Blocker is Json { contract: Contract, records: List<Rights> }
data Verdict is Json { can_be_granted: Bool, blockers: List<Blocker>, beyond_grantor: List<Rights> }

fn show_blockers(agent: Agent, edit tx: Tx, book_id: Int, question: Question) -> Verdict {
  offer = question.offer(agent, edit tx, book_id)
  verdict = storage.load_masked(agent, edit tx, book_id).verdict(offer)
  Verdict {
    can_be_granted: verdict.can_be_granted,
    blockers: contracts.with_ids(agent, edit tx, verdict.blockers.keys()).map(contract => Blocker {
      contract,
      records: verdict.blockers[contract.id.value].map(codes.abbreviate),
    }),
    beyond_grantor: verdict.beyond_grantor.map(codes.abbreviate),
  }
}
