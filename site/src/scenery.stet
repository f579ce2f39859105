// The sky, the hills and the ground around the house.
import ./pose { Pose, bay_width, ground_rise, row_shift }

pub view Scenery(pose: Pose) {
  horizon = -pose.bays_deep() * ground_rise - 34.0
  right = pose.bays_across() * bay_width + pose.bays_deep() * row_shift
  back = horizon + 10.0
  back_shift = pose.bays_deep() * row_shift

  <g class="scenery" transform="translate(0 {horizon})">
    <circle class="sun" cx="-40" cy="-390" r="36"/>
    <Cloud x={-150.0} y={-300.0}/>
    <Cloud x={right + 20.0} y={-400.0}/>
    <path
      class="far-hills"
      d="M-1500 1 V-70 Q-1100 -190 -700 -80 T-60 -120 T620 -90 T1400 -110 T2400 -70 V1 z"
    />
    <path class="hills" d="M-1500 1 V-30 Q-700 -110 -200 -50 T500 -34 T1200 -60 T2400 -30 V1 z"/>
    <Tree x={-105.0} size={1.0}/>
    <Tree x={-215.0} size={0.7}/>
    <Tree x={right + 120.0} size={0.85}/>
    <rect class="grass" x="-1500" width="3900" height="400"/>
  </g>
  <path
    class="earth"
    d="M-82 38 L{back_shift - 40.0} {back} H{right + 84.0} L{right - back_shift + 46.0} 38 z"
  />
  <rect class="turf" x="-1500" y="38" width="3900" height="7"/>
  <rect class="subsoil" x="-1500" y="45" width="3900" height="40"/>
}

view Cloud(x: F64, y: F64) {
  <g transform="translate({x} {y})">
    <path class="cloud" d="M0 0 a20 20 0 0 1 10 -37 a30 30 0 0 1 56 -8 a24 24 0 0 1 32 45 z"/>
  </g>
}

view Tree(x: F64, size: F64) {
  <g transform="translate({x} 2) scale({size})">
    <path class="trunk" d="M-8 0 l3 -80 h10 l3 80 z"/>
    <path class="leaves" d="M-28 -58 a30 30 0 0 1 -14 -52 a42 42 0 1 1 84 0 a30 30 0 0 1 -14 52 z"/>
  </g>
}
