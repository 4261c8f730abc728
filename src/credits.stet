// Says which proposal is behind each difference between the draft and a preview.
import ./patch { Patch }
import ./proposals { ProposalId }
import ./tokens { ClauseId, Token, TokenId }

pub type Credits {
  pub readonly taken_by: Map<TokenId, ProposalId> = Map(),
  pub readonly written_by: Map<TokenId, ProposalId> = Map(),
  // An insertion writes a clause's heading, a removal takes it, and a move does both.
  pub readonly first_placed_by: Map<ClauseId, ProposalId> = Map(),
  pub readonly last_displaced_by: Map<ClauseId, ProposalId> = Map(),
}

// Each patch has to come after those that it builds on.
pub fn Credits.new(draft: [Token], patches: [(ProposalId, Frozen<Patch>)]) -> Credits {
  var credits = Credits {}, headings = Map<TokenId, ClauseId>()
  for token in draft {
    if token.content is :heading(clause, _) { headings[token.id] = clause }
  }

  for (proposal, patch) in patches {
    for id, added in patch.replacements {
      credits.taken_by[id] = proposal
      if headings.get(id) is some(clause) { credits.last_displaced_by[clause] = proposal }
      for token in added {
        credits.written_by[token.id] = proposal
        :heading(clause, _) = token.content else continue
        headings[token.id] = clause
        if not credits.first_placed_by.has(clause) { credits.first_placed_by[clause] = proposal }
      }
    }
  }

  credits
}
