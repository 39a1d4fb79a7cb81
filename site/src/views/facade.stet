// A picture that stands in for a home's photograph. Its shape and colors come from the home's id,
// so a home looks the same wherever it appears.
import ../rules/home { HomeId }

table Paint | wall: Literal | roof: Literal | hue: Int {
  brick     | "#c4694b"     | "#54403c"     | 32
  sage      | "#93ad92"     | "#45524c"     | 95
  butter    | "#ecca82"     | "#8d5443"     | 195
  slate     | "#7f9bb5"     | "#37465a"     | 40
  chalk     | "#f5eee0"     | "#566470"     | 170
  rose      | "#dba79b"     | "#5b4956"     | 215
  teal      | "#5d9a96"     | "#36474a"     | 20
}

pub view Facade(home: HomeId, is_divided: Bool) {
  live number = Int(home).floor_mod(1009)
  live paint = Paint.all[@number % Paint.all.size]

  <svg class="facade" viewBox="0 0 320 120" preserveAspectRatio="xMidYMax slice" aria-hidden="true">
    <rect width="320" height="120" fill="hsl({@paint.hue} 45% 88%)"/>
    <path d="M0 96Q70 66 150 90T320 80V120H0Z" fill="hsl({@paint.hue} 28% 80%)"/>
    <Tree x={70 + @number % 5 * 6} size={19}/>
    <Tree x={246 + @number % 4 * 9} size={14}/>
    if is_divided {
      <Townhouse paint={@paint}/>
    } else if @number % 2 == 0 {
      <Cottage paint={@paint}/>
    } else {
      <Gabled paint={@paint}/>
    }
    <rect y="110" width="320" height="10" fill="#7d9a6d"/>
  </svg>
}

view Tree(x: Int, size: Int) {
  <rect x={x - 2} y="88" width="4" height="24" fill="#75594a"/>
  <circle cx={x} cy={96 - size} r={size} fill="#6b9070"/>
}

view Pane(x: Int, y: Int) {
  <rect x={x} y={y} width="14" height="16" fill="#41566a" stroke="#fffaf0" stroke-width="2"/>
}

view Door(x: Int, paint: Paint) {
  <path d="M{x} 110V92a7 7 0 0 1 14 0V110Z" fill={paint.roof} stroke="#fffaf0" stroke-width="2"/>
}

view Cottage(paint: Paint) {
  <rect x="190" y="38" width="10" height="22" fill={paint.roof}/>
  <rect x="110" y="72" width="110" height="38" fill={paint.wall}/>
  <path d="M102 74L124 46H206L228 74Z" fill={paint.roof}/>
  for x in [124, 192] { <Pane x={x} y={83}/> }
  <Door x={158} paint={paint}/>
}

view Gabled(paint: Paint) {
  <rect x="190" y="80" width="36" height="30" fill={paint.wall}/>
  <path d="M190 66H218L232 82H190Z" fill={paint.roof}/>
  <path d="M122 110V54L159 26L196 54V110Z" fill={paint.wall}/>
  <path
    d="M116 58L159 25L202 58"
    fill="none"
    stroke={paint.roof}
    stroke-width="7"
    stroke-linejoin="round"
  />
  for x in [136, 168] { <Pane x={x} y={57}/> }
  <Pane x={168} y={85}/>
  <Pane x={203} y={87}/>
  <Door x={136} paint={paint}/>
}

view Townhouse(paint: Paint) {
  <rect x="120" y="28" width="88" height="82" fill={paint.wall}/>
  <path d="M115 30L124 14H204L213 30Z" fill={paint.roof}/>
  for x in [131, 157, 183] {
    for y in [37, 61] { <Pane x={x} y={y}/> }
  }
  for x in [131, 183] { <Pane x={x} y={86}/> }
  <Door x={157} paint={paint}/>
}
