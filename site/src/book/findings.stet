// What the field book says of a lap's audit.
import ../rules/audit { Audit, Miss }
import ../words { pounds }
import ./pages { name_of }

// There's no audit until the auditors have finished.
pub view Findings(audit: Audit?) {
  <div class="findings" role="status">
    if audit is some(ready) {
      <Account audit={ready}/>
    } else {
      <p class="aside">"The audit isn't ready yet."</p>
    }
  </div>
}

view Account(audit: Audit) {
  live others = audit.others()

  if audit.misses is none {
    <p>"This lap left the open crossings, so it can't be audited."</p>
  } else if audit.listed().is_empty() {
    <p><strong>"Not a penny missed."</strong></p>
  } else {
    <p>"This lap could have paid " <strong>{pounds(audit.most())}</strong> "."</p>
    <ol>
      for miss in audit.listed() { <li>{line_for(miss)}</li> }
    </ol>
    if not @others.is_empty() {
      cost = pounds(@others.sum(miss => miss.cost))
      <p class="aside">"{@others.size.with_noun("other miss", "other misses")} cost {cost}."</p>
    }
  }
}

fn line_for(miss: Miss) -> Text {
  better = miss.better else return "A slip before step {miss.step} cost {pounds(miss.cost)}."
  "Step {miss.step} cost {pounds(miss.cost)}. {name_of(better.kind)} was better."
}
