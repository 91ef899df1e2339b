// The ground that everything else is drawn on.
import ../rules/journey { Season }
import ../rules/land { Land }
import ./paths { moved_to, stamped }
import ./terrain { terrain }

pub view Scenery(land: Land, seed: Int, season: Season) {
  live ground = terrain(land, seed)

  <g class.spring={season == :spring} aria-hidden="true">
    <linearGradient id="latitude" x2="0" y2="1">
      <stop class="north" offset="0"/>
      <stop class="plains" offset=".5"/>
      <stop class="south" offset="1"/>
    </linearGradient>
    <rect width="1000" height="1000" fill="url(#latitude)"/>
    <path
      class="fields"
      d={stamped("m-13 -6 l24 -3 3 14 -24 3z m1 5 l24 -3 m-23 8 l24 -3", @ground.fields)}
    />
    <path class="grass" d={stamped("l-3 -5 m3 5 v-7 m0 7 l3 -5", @ground.grass)}/>
    <path class="river" d={@ground.rivers}/>
    <path class="beach" d="{@ground.sea} {@ground.lake}"/>
    <path class="water" d="{@ground.sea} {@ground.lake}"/>
    <path class="waves" d="M-20 984 {"q6 -6 12 0 t12 0 m38 7 q6 -6 12 0 t12 0 m38 -7 ".repeat(9)}"/>
    <path class="pines" d={stamped("h-6 l3.5 -7 h-2 l4.5 -10 4.5 10 h-2 l3.5 7z", @ground.pines)}/>
    <path class="groves" d={stamped("v-4 a6 6 0 1 1 .1 0z", @ground.groves)}/>
    for i, peak in @ground.peaks key i {
      <g transform="{moved_to(peak.at)} scale({peak.size.to_fixed(2)})">
        <path class="rock" d="M-28 0 L0 -34 28 0z"/>
        <path class="snow" d="M-10 -22 L0 -34 10 -22 4 -24 0 -19 -4 -24z"/>
        <path class="shade" d="M0 -34 L28 0 H7 L1 -14 4 -22z"/>
      </g>
    }
    <g class="scale" transform="translate(36 44)">
      <path d="M0 -5 v5 h100 v-5 M50 0 v-4"/>
      <text x="50" y="-11">"100 km"</text>
    </g>
  </g>
}
