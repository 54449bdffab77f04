// What the auditors draw on the chart: their route, and where the listed misses were made.
import ../rules/audit { Audit }
import ../rules/point { Point }
import ./drawing { pair, pairs }
import ./rings { rings_of, tag_radius }
import ./step { Mark }

// `unit` sizes the flag and the outlines. `pixel` is a true pixel's worth of chart, so that the
// numbers can be read however small the chart is.
pub view AuditMarks(audit: Audit, unit: F64, pixel: F64) {
  live coast = audit.route.coast
  live stops = audit.route.stops.map(place => @coast.point_at(place))
  live rings = rings_of(audit, @stops[0] + Point { x: -10.0, y: -27.0 } * unit, pixel)

  <g class="audit-marks" stroke-width={1.5 * pixel}>
    <polyline
      class="route"
      points={pairs(@stops + [@stops[0]])}
      stroke-dasharray={[9.0, 2.5, 2.0, 2.5].map(dash => "{dash * pixel}").join(" ")}
    />
    for miss in audit.listed() {
      better = miss.better else continue
      crossing = @coast.point_at(better.place)
      <polyline
        class="better-step"
        points={pairs([@coast.point_at(miss.stop), crossing])}
        stroke-width={7.0 * pixel}
      />
      <g class="better" transform="translate({pair(crossing)}) scale({0.8 * pixel})">
        <Mark kind={better.kind}/>
      </g>
    }
    for ring in @rings {
      rim = ring.at + Point.polar(ring.radius * pixel, ring.at.angle_to(ring.tag))
      <g class="miss">
        <circle
          class="ring ring-{ring.number}"
          cx={ring.at.x}
          cy={ring.at.y}
          r={ring.radius * pixel}
        />
        <polyline points={pairs([rim, ring.tag])}/>
      </g>
    }

    // The numbers come last, so that nothing can hide one.
    for ring in @rings {
      <g class="number-tag" transform="translate({pair(ring.tag)}) scale({pixel})">
        <circle r={tag_radius}/>
        <text y="4.8">"{ring.number}"</text>
      </g>
    }
  </g>
}

// It lies along the top of the sheet, which is always sea. `number` is the lap's, from 1.
pub view RouteKey(number: Int) {
  <p class="route-key lap-{number}">
    <span>
      <svg viewBox="0 0 25 8" aria-hidden="true"><path class="yours" d="M 0 4 h 25"/></svg>
      "Your outline"
    </span>
    <span>
      <svg viewBox="0 0 25 8" aria-hidden="true"><path class="theirs" d="M 0 4 h 25"/></svg>
      "Auditors' route"
    </span>
  </p>
}
