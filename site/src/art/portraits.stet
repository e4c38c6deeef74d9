// The regulars from the waist up, in a box of 200 by 220.
import ../rules/life { Regular }

pub type Mood = polite | caught_out | glad

table mouth(mood: Mood) -> Str {
  :polite     => "M90 119Q100 123 110 119"
  :caught_out => "M94 121Q101 118 108 120"
  :glad       => "M87 116Q100 130 113 116"
}

table brows(mood: Mood) -> Str {
  :polite     => "M77 81Q84 78 91 81M109 81Q116 78 123 81"
  :caught_out => "M77 81Q85 80 91 75M109 75Q115 80 123 81"
  :glad       => "M77 79Q84 74 91 78M109 78Q116 74 123 79"
}

pub view Portrait(regular: Regular, mood: Mood) {
  <g class="portrait" data-mood={mood.name}>
    match regular {
      :edith => <Edith mood={mood}/>
      :bram => <Bram mood={mood}/>
      :thorne => <Thorne mood={mood}/>
      :wren => <Wren mood={mood}/>
      :noor => <Noor mood={mood}/>
      :ivo => <Ivo mood={mood}/>
    }
  </g>
}

// A small round portrait, to go beside a name.
pub view Cameo(regular: Regular) {
  <svg class="cameo" viewBox="28 20 144 144" aria-hidden="true">
    <Portrait regular={regular} mood={:glad}/>
  </svg>
}

view Body(coat: Literal, skin: Literal) {
  <path fill={coat} d="M26 222C26 176 46 158 82 150H118C154 158 174 176 174 222Z"/>
  <path fill={skin} d="M86 126H114V152Q100 168 86 152Z"/>
  <path class="shade" d="M86 130H114V141Q100 150 86 141Z"/>
}

// The children are whiskers, which go under the mouth.
view Head(skin: Literal, mood: Mood, children: view() = view() {}) {
  <g fill={skin}>
    <circle cx="62" cy="98" r="8"/>
    <circle cx="138" cy="98" r="8"/>
    <ellipse cx="100" cy="94" rx="38" ry="45"/>
  </g>
  <g class="cheeks"><circle cx="77" cy="108" r="8"/><circle cx="123" cy="108" r="8"/></g>
  children()
  <g class="eyes"><circle cx="85" cy="93" r="3.4"/><circle cx="115" cy="93" r="3.4"/></g>
  <path class="line" d={brows(mood)}/>
  <path class="line faint" d="M99 96Q94 108 102 108"/>
  <path class="line" d={mouth(mood)}/>
}

view Edith(mood: Mood) {
  <circle fill="#d5d2d6" cx="100" cy="40" r="19"/>
  <path stroke="#d9a52e" stroke-width="4" stroke-linecap="round" d="M74 42L128 26"/>
  <Body coat="#7d5a94" skin="#f0cdb0"/>
  <path fill="#fbf6ea" d="M84 146L100 162L84 174L72 153ZM116 146L100 162L116 174L128 153Z"/>
  <circle fill="#e0bb68" cx="100" cy="168" r="5"/>
  <path class="line faint" d="M100 176V222"/>
  <Head skin="#f0cdb0" mood={mood}/>
  <path
    fill="#e6e4e8"
    d="M60 96C50 56 78 44 100 45C122 44 150 56 140 96C134 76 116 72 100 60C84 72 66 76 60 96Z"
  />
  <g class="spectacles">
    <circle cx="84" cy="94" r="11"/><circle cx="116" cy="94" r="11"/><path d="M95 93H105"/>
  </g>
}

view Bram(mood: Mood) {
  <Body coat="#f1e7d2" skin="#8b5a3b"/>
  <path fill="#c98f2c" d="M52 222L58 158L80 151L100 192L120 151L142 158L148 222Z"/>
  <path fill="#2f6f7c" d="M100 163L85 155V171ZM100 163L115 155V171Z"/>
  <path class="spectacles" d="M102 204Q116 218 130 202"/>
  <Head skin="#8b5a3b" mood={mood}/>
  <path
    fill="#261b18"
    d="M61 90C52 70 58 54 68 50C72 38 88 34 98 38C110 32 128 38 132 49C144 54 148 72 139 90C136 76 132 68 126 66Q100 60 74 66C68 68 64 76 61 90Z"
  />
}

view Thorne(mood: Mood) {
  <Body coat="#3b3f4d" skin="#ecc0a0"/>
  <path fill="#fbf6ea" d="M84 144L100 154L116 144L120 152L100 208L80 152Z"/>
  <path fill="#5b6075" d="M95 155H105L103 164L107 190L100 208L93 190L97 164Z"/>
  <path class="line faint" d="M78 153L72 178L100 220L128 178L122 153"/>
  <circle fill="#c5313d" cx="138" cy="180" r="6"/>
  <Head skin="#ecc0a0" mood={mood}/>
  <path
    fill="#55504f"
    d="M100 110C90 106 84 116 74 110C80 121 94 118 100 114C106 118 120 121 126 110C116 116 110 106 100 110ZM61 68H68L66 94H61ZM139 68H132L134 94H139Z"
  />
  <path
    fill="#26252b"
    d="M64 62C60 18 140 18 136 62Q150 62 152 58Q150 72 100 71Q50 72 48 58Q50 62 64 62Z"
  />
  <path fill="#4d4b57" d="M64 54Q100 60 136 54V61Q100 67 64 61Z"/>
}

view Wren(mood: Mood) {
  <path fill="#b9532a" d="M54 134C44 80 58 42 100 42C142 42 156 80 146 134Q100 146 54 134Z"/>
  <Body coat="#4d7a5c" skin="#f5d3b8"/>
  <path
    fill="#e9c657"
    d="M76 142Q100 156 124 142L128 158Q118 166 122 206H106L106 168Q84 168 72 158Z"
  />
  <path stroke="#8c3a2e" stroke-width="5" d="M106 182H121M106 195H122"/>
  <Head skin="#f5d3b8" mood={mood}/>
  <path class="freckles" d="M78 104h.1M84 107h.1M74 109h.1M122 104h.1M116 107h.1M126 109h.1"/>
  <path
    fill="#c75f31"
    d="M59 104C50 58 76 44 100 44C126 44 150 58 141 104C138 86 132 74 124 66C108 76 84 74 70 72Q62 84 59 104Z"
  />
}

view Noor(mood: Mood) {
  <ellipse fill="#231a1e" cx="100" cy="90" rx="45" ry="48"/>
  <Body coat="#b9674e" skin="#c58e63"/>
  <path fill="#f4ecdc" d="M85 149Q100 168 115 149L120 152L100 198L80 152Z"/>
  <path fill="none" stroke="#39424e" stroke-width="3.5" d="M83 148C66 166 70 190 76 200"/>
  <circle fill="#d5d9de" stroke="#39424e" stroke-width="2" cx="78" cy="204" r="6"/>
  <path
    stroke="#231a1e"
    stroke-width="17"
    stroke-linecap="round"
    stroke-dasharray="1 12"
    fill="none"
    d="M132 122Q138 160 130 200"
  />
  <Head skin="#c58e63" mood={mood}/>
  <path
    fill="#231a1e"
    d="M60 98C52 56 78 44 100 44C124 44 148 56 140 98C134 78 104 74 90 58C82 74 66 78 60 98Z"
  />
  <circle fill="#e0bb68" cx="61" cy="109" r="3.5"/>
}

view Ivo(mood: Mood) {
  <Body coat="#2e4666" skin="#e2a988"/>
  <path fill="#e9dfc9" d="M78 146H122L116 222H84Z"/>
  <g fill="#e0bb68">
    <circle cx="70" cy="186" r="4"/><circle cx="130" cy="186" r="4"/>
    <circle cx="72" cy="208" r="4"/><circle cx="128" cy="208" r="4"/>
  </g>
  <Head skin="#e2a988" mood={mood}>
    <path
      fill="#f6f3ee"
      d="M61 92C56 140 78 164 100 166C122 164 144 140 139 92C134 114 120 114 100 108C80 114 66 114 61 92Z"
    />
  </Head>
  <path fill="#f6f3ee" d="M62 60C40 44 72 30 100 30C128 30 160 44 138 60Z"/>
  <path fill="#22334b" d="M62 55H138V66Q144 72 140 74Q100 66 60 74Q56 72 62 66Z"/>
  <circle fill="#e0bb68" cx="100" cy="54" r="6"/>
}
