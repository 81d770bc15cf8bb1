import icons { Icon }
import ../rules/outline { NoteId }
import ../rules/suggest { Suggestion }
import ../rules/tree { HeadingId }
import ../state/desk
import ../state/headings
import ../state/learning
import ./card { Card }

// A note that's still to sort, with the homes that are offered for it.
pub view SuggestedCard(id: NoteId) {
  suggestion = learning.suggestions.get(id) else return
  lead = suggestion.home else suggestion.rivals.first()

  <Card id={id} clues={suggestion.clues} tint={lead.map(heading => headings.tint(heading))}>
    if lead is not none { <Offers id={id} suggestion={suggestion}/> }
  </Card>
}

view Offers(id: NoteId, suggestion: Suggestion) {
  <div class="offers">
    if suggestion.home is some(home) {
      <Offer id={id} home={home} label={headings.tree.path(home)} is_main={true}/>
      if suggestion.kind() == :weak { <small>"a weak match"</small> }
    }
    if not suggestion.rivals.is_empty() {
      <small>"too close to call:"</small>
      for rival in suggestion.rivals key rival {
        <Offer id={id} home={rival} label={headings.tree.title(rival)} is_main={false}/>
      }
    }
  </div>
}

view Offer(id: NoteId, home: HeadingId, label: Str, is_main: Bool) {
  <button
    class="plain tag tint-{headings.tint(home)}"
    class.rival={not is_main}
    aria-label="Put under {label}: {desk.outline.text(id)}"
    on.click={
      // Another offer may take this one's place, and a double click would accept that one unseen.
      if event.click_count < 2 { learning.accept_one(id, home) }
    }
  >
    if is_main { <Icon name={icons.check}/> }
    {label}
  </button>
}
