// The land and the water of Tern Hollow, which are only there to look at.

const trees = [
  (22, 30), (44, 22), (30, 58), (70, 30), (100, 24), (18, 104), (104, 82), (128, 22), (134, 86),
  (212, 16), (186, 92), (208, 78), (232, 34),
]

const houses = [(256, 54), (304, 56), (322, 76), (262, 124), (290, 132), (338, 116), (312, 148)]

const reeds = [
  (186, 262), (246, 266), (262, 292), (190, 304), (280, 344), (204, 368), (252, 374), (244, 208),
]

pub view Terrain() {
  <g aria-hidden="true">
    <rect class="land" width="600" height="400"/>
    <path class="woods" d="M0 0H255Q262 40 232 66T196 112Q150 104 112 116T0 124Z"/>
    <path class="woods" d="M18 196Q60 180 104 198Q116 236 100 268Q54 280 16 264Q8 230 18 196Z"/>
    <path
      class="field"
      d="M14 298L78 290L84 388L18 392Z M86 289L146 284L150 332L89 336Z M90 343L151 339L154 384L92 388Z"
    />
    <path class="marsh" d="M186 212Q240 180 310 190L360 290L330 400H190Q160 320 172 262Z"/>
    <path class="sand" d="M425 0H600V400H440L420 140Q462 116 462 84T425 0Z"/>
    <path class="river" d="M-4 158Q40 146 76 162T140 180Q180 184 204 202T282 228"/>
    <path class="mud" d="M292 246Q300 300 296 330T300 400H400V246Z"/>
    <path
      class="sea"
      d="M468 -5Q500 40 526 88T546 200Q542 262 504 308T444 326Q424 308 450 274T474 190Q468 134 424 128T362 168Q346 190 314 194T274 230Q282 254 326 260T364 304Q350 336 326 360T326 405H605V-5Z"
    />
    <ellipse class="pond" cx="140" cy="178" rx="34" ry="14"/>
    for i, (x, y) in trees key i { <path class="tree" d="M{x} {y - 8}l6 13h-12z"/> }
    for i, (x, y) in houses key i { <path class="house" d="M{x} {y}l5 -5l5 5v6h-10z"/> }
    for i, (x, y) in reeds key i { <path class="reed" d="M{x} {y}v-8m-2 8l-3 -6m7 6l3 -6"/> }
    <text x="392" y="232">"Tern Bay"</text>
    <text x="510" y="366">"The Sound"</text>
    <path class="scale" d="M484 382v5h100v-5"/>
    <text class="scale-label" x="534" y="383">"1 km"</text>
  </g>
}
