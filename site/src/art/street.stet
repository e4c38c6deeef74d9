// The shop from across the lane. Its window shows the first pairs that are really on the shelves.
import ../rules/pair { Pair }
import ./outdoors { Tree, Weather }
import ./shoes { Shoe }

pub view Street(stock: [Pair], is_evening: Bool = false) {
  <svg
    class="street"
    class.evening={is_evening}
    viewBox="0 0 820 700"
    preserveAspectRatio="xMidYMax slice"
    role="img"
    aria-label="The shoe shop, from across the lane"
  >
    <Estuary/>
    <House/>
    <Shopfront/>
    <g transform="translate(108 610) scale(1.3)"><Tree/></g>
    <Lane/>
    <rect class="dusk" width="820" height="700"/>
    <LitWindows stock={stock}/>
    <Cat/>
    <Weather width={880} height={700} count={26}/>
  </svg>
}

view Estuary() {
  <rect class="sky" width="820" height="700"/>
  <path
    class="cloud"
    d="M40 120a26 26 0 0 1 40-26a34 34 0 0 1 64 4a22 22 0 0 1 22 22ZM660 76a22 22 0 0 1 34-20a28 28 0 0 1 54 2a18 18 0 0 1 20 18Z"
  />
  <path class="hill" d="M0 440Q90 400 200 436H640Q740 380 820 410V520H0Z"/>
  <rect class="water" y="462" width="820" height="90"/>
  <path fill="#7b4a35" d="M22 492H84L76 506H30Z"/>
  <path fill="#fbf6ea" d="M38 480H68V492H38ZM48 470H55V480H48Z"/>
  <path fill="#9a958e" d="M740 560V386l22-54l22 54V490h36V560Z"/>
  <path fill="#5d5954" d="M755 424V406a7 7 0 0 1 14 0V424Z"/>
  <path class="hill" d="M0 548Q120 520 240 548H620Q740 524 820 540V620H0Z"/>
}

view House() {
  <path fill="#8c4a38" d="M590 62H632V150H590ZM584 54H638V68H584Z"/>
  <rect fill="#e9d3ab" x="214" y="170" width="484" height="440"/>
  <path class="roof" d="M192 184L262 96H650L720 184Z"/>
  <rect fill="#000" opacity="0.1" x="214" y="184" width="484" height="10"/>

  // The sign of the boot.
  <path fill="none" stroke="#2b2622" stroke-width="4" d="M698 236H776M698 268Q730 266 740 236"/>
  <g class="hanging-sign">
    <path stroke="#2b2622" stroke-width="2" d="M742 236V256"/>
    <g transform="translate(720 244) scale(0.46)"><Shoe look={shoes.shop_sign}/></g>
  </g>
}

view Shopfront() {
  <rect fill="#24493f" x="206" y="318" width="500" height="292"/>
  <rect fill="#18332c" x="196" y="308" width="520" height="14" rx="3"/>
  <rect fill="none" stroke="#e0bb68" stroke-width="2" x="222" y="332" width="468" height="50"/>
  <text class="name" x="456" y="368">"Shoes Read & Fitted"</text>
  <rect fill="#18332c" x="228" y="574" width="330" height="26"/>
  <rect fill="#8c3a2e" x="584" y="398" width="100" height="212"/>
  <path fill="#712b22" d="M598 530H670V594H598Z"/>
  <circle fill="#e0bb68" cx="596" cy="516" r="5"/>
}

view LitWindows(stock: [Pair]) {
  for x in [268, 424, 580] {
    <g transform="translate({x} 210)">
      <rect class="pane" width="64" height="76"/>
      <path class="frame" d="M0 0H64V76H0ZM32 0V76M0 34H64"/>
    </g>
  }
  <rect class="lamplight" x="228" y="398" width="330" height="164"/>
  <rect class="lamplight" x="600" y="414" width="68" height="86"/>
  <path stroke="#8a5a34" stroke-width="6" d="M228 478H558M228 556H558"/>
  for i, pair in stock[..min(6, stock.size)] key i {
    <g transform="translate({238 + i % 3 * 106} {415 + i / 3 * 78}) scale(0.59)">
      <Shoe look={shoes.look_of(pair)}/>
    </g>
  }
  <path class="frame" d="M228 398H558V562H228Z"/>
  <path
    fill="#fff"
    opacity="0.2"
    d="M228 520L320 398H360L236 562H228ZM270 562L392 398H406L284 562Z"
  />
}

// Footprints cross the lane to the door.
view Lane() {
  <rect class="pavement" y="608" width="820" height="92"/>
  <rect fill="#000" opacity="0.14" y="608" width="820" height="7"/>
  <rect fill="#cfc6b8" x="574" y="604" width="120" height="13" rx="2"/>
  for step in 0..10 {
    <path
      class="footprint"
      d="M0 0a5 4.5 0 0 1 7-4.5V4.5A5 4.5 0 0 1 0 0ZM11-4C22-8 32-5 32 0S22 7 11 4Z"
      transform="translate({96 + step * 55} {682 - step * step / 2 + step % 2 * 13 - 8}) rotate({-step * 2})"
      style.animation-delay="{step * 220}ms"
    />
  }
}

view Cat() {
  <g class="cat" transform="translate(520 626)">
    <path class="tail" d="M14-3Q42 0 36-28"/>
    <path d="M-16 0C-22-22-12-34-10-38C-16-44-15-52-14-62L-6-55H4L12-62C14-52 14-44 8-38C18-28 22-14 18 0Z"/>
    <path stroke="#2b2622" stroke-width="3.5" stroke-linecap="round" d="M-7-47h.1M4-47h.1"/>
  </g>
}
