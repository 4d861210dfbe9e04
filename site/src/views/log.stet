// The drawings of a log. Each is in inches, with the tip at the origin and the butt to the right.
import ../caber { Peg }
import ../loading { Loading, slot_count }
import ../pose { Pose }
import ../sight { Finding }

// The transform that puts a log in its pose, in a picture whose ground is at y = 0.
pub fn placement(pose: Pose) -> Text {
  "translate({pose.x.to_fixed(2)} {(-pose.y).to_fixed(2)}) rotate({(pose.angle.to_degrees() - 90.0).to_fixed(2)})"
}

pub view Wood(is_twin: Bool) {
  <g class="wood" class.twin={is_twin}>
    <path class="bark" d="M 0 -5.4 L 191 -7 Q 193.5 0 191 7 L 0 5.4 Q -2 0 0 -5.4 Z"/>
    <path class="shine" d="M 0 -4.6 L 191 -6.1 L 191.5 -3.2 L -0.5 -2.4 Z"/>
    <path class="shade" d="M -0.6 2.8 L 191.8 3.6 L 191 7 L 0 5.4 Z"/>
    <path
      class="grain"
      d="M 3 1 q 8 -1.4 15 0 M 28 -1.6 q 6 1 11 0 M 45 2.2 h 12 M 63 -2.6 q 6 1 12 0 M 82 1 q 5 -1.6 10 0 M 100 -1.5 h 10 M 100 2 q 5 1 10 0 M 118 0.4 q 5 -1.5 10 0 M 136 -3 h 10 M 153 3 h 11 M 172 -2 q 8 1.6 16 0 M 173 2.4 h 8"
    />
    <ellipse class="cut" cx="191" rx="1.7" ry="6.8"/>
  </g>
}

// A log whose slots are corked, so that nothing shows what's in them until they're drilled.
pub view SealedLog(findings: List<Finding>) {
  <Wood is_twin={false}/>
  for slot in 0..slot_count {
    x = caber.slot_position(slot)
    if findings.first_where(finding => finding.slot == slot) is some(found) {
      <circle class="drill-hole" cx={x} r="4"/>
      if found.pounds > 0 { <circle class="bared-lead" cx={x} r="2.2"/> }
    } else {
      <circle class="cork" cx={x} r="3.2"/>
    }
  }
  <PegHoles/>
}

// A log whose plugs show. A heavier plug is wider.
pub view OpenLog(plugs: Loading, is_twin: Bool) {
  <Wood is_twin={is_twin}/>
  for slot, pounds in plugs key slot {
    if pounds == 0 {
      <circle class="bore" cx={caber.slot_position(slot)} r="2.4"/>
    } else {
      <circle class="plug" cx={caber.slot_position(slot)} r={3.4 + F64(pounds) * 0.22}/>
    }
  }
  <PegHoles/>
}

view PegHoles() {
  for peg in Peg.all { <circle class="peg-hole" cx={peg.position} r="1.1"/> }
}
