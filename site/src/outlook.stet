// What will become of a core if the list is approved as it stands.
import ../../src/cores { CorePage, Outlook }
import ./disposal_list { Reasons }

pub table label(outlook: Outlook) -> Str {
  :to_go      => "To go"
  :spared     => "Spared"
  :not_needed => "In reserve"
  :stays      => "Stays"
  :gone       => "Disposed of"
}

table explanation(outlook: Outlook) -> Str {
  :to_go      => "It has a release majority, and each of its formations keeps another core."
  :spared     => "It has a release majority, but the library keeps an example of every formation."
  :not_needed => "It has a release majority, but its boxes aren't needed to reach the target."
  :stays      => "It stays unless more geologists vote to release it than to keep it."
  :gone       => "It's no longer on the shelves."
}

pub view OutlookBadge(outlook: Outlook) {
  <span
    class="badge outlook"
    class.danger={outlook is :to_go | :gone}
    class.warning={outlook is :spared}
    class.hue-1={outlook is :not_needed}
    data-tip={explanation(outlook)}
  >
    {label(outlook)}
  </span>
}

pub view OutlookCard(core: CorePage) {
  <div class="card stack">
    <div class="row">
      <OutlookBadge outlook={core.row.outlook}/>
      if core.disposal is some(number) {
        <a class="end" href="/disposals/{number}">"See disposal {number}"</a>
      } else {
        <a class="end" href="/proposal">"See the proposed list"</a>
      }
    </div>
    <p>{explanation(core.row.outlook)}</p>
    <Reasons reasons={core.reasons}/>
  </div>
}
