// What will become of a core if the list is approved as it stands.
import ../../share/round_terms { Phase, why_no_vote }
import ../../src/cores { CorePage, CoreRow, Outlook }
import ./disposal_list { Reasons }

pub table label(outlook: Outlook) -> Str {
  :to_go         => "To go"
  :spared        => "Spared"
  :not_needed    => "In reserve"
  :too_few_votes => "Too few votes"
  :stays         => "Stays"
  :gone          => "Disposed of"
}

table explanation(outlook: Outlook, takes_votes: Bool) -> Str {
  :to_go         | _     => "It has a release majority, and each of its formations keeps another core."
  :spared        | _     => "It has a release majority, but the library keeps an example of every formation."
  :not_needed    | _     => "It has a release majority, but its boxes aren't needed to reach the target."
  :too_few_votes | _     => "It has a release majority, but fewer release votes than the round's quorum."
  :stays         | true  => "It stays unless more geologists vote to release it than to keep it."
  :stays         | false => "It stays, since only a shortlisted core with a release majority can go."
  :gone          | _     => "It's no longer on the shelves."
}

fn explain(core: CoreRow, phase: Phase) -> Text {
  explanation(core.outlook, why_no_vote(phase, core.place) is none)
}

pub view OutlookBadge(core: CoreRow, phase: Phase) {
  <span
    class="badge outlook"
    class.danger={core.outlook is :to_go | :gone}
    class.warning={core.outlook is :spared}
    class.hue-1={core.outlook is :not_needed}
    data-tip={explain(core, phase)}
  >
    {label(core.outlook)}
  </span>
}

pub view OutlookCard(core: CorePage, phase: Phase) {
  <div class="card stack">
    <div class="row">
      <OutlookBadge core={core.row} phase={phase}/>
      if core.disposal is some(number) {
        <a class="end" href="/disposals/{number}">"See disposal {number}"</a>
      } else {
        <a class="end" href="/proposal">"See the proposed list"</a>
      }
    </div>
    <p>{explain(core.row, phase)}</p>
    <Reasons reasons={core.reasons}/>
  </div>
}
