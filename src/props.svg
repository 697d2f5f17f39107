<style>
text { font-family: 'Chalkboard SE', 'Comic Sans MS', 'Comic Neue', 'DejaVu Sans', sans-serif; }
.pip { color: #2fb5ad; }
.mo { color: #a98be0; }
.clay { filter: url(#clay); }
.slab { filter: url(#slab); }
.line { fill: none; stroke-linecap: round; stroke-linejoin: round; }
.ink { fill: none; stroke: #33222b; stroke-width: 1.7; stroke-linecap: round; }
.noise { font-weight: bold; text-anchor: middle; fill: #ffe15a; stroke: #7a2a12; stroke-width: 5; stroke-linejoin: round; paint-order: stroke; }
.pole { fill: #fff4dc; stroke: #7a2a12; stroke-width: 1.5; }
.pennant { fill: #f0142f; stroke: #fff; stroke-width: 2.5; stroke-linejoin: round; }
</style>
<defs>
<!-- Plasticine: dent the outline, then light the blurred shape as if it were a height map.
     Rotate a shape inside its filter, or the light turns with it. -->
<filter id="clay" x="-25%" y="-25%" width="150%" height="150%" color-interpolation-filters="sRGB">
  <feTurbulence type="fractalNoise" baseFrequency=".09" numOctaves="2" seed="4" result="noise"/>
  <feDisplacementMap in="SourceGraphic" in2="noise" scale="2.6" xChannelSelector="R" yChannelSelector="G"/>
  <feGaussianBlur stdDeviation=".35" result="shape"/>
  <feGaussianBlur stdDeviation="2.4"/>
  <feComposite in2="noise" operator="arithmetic" k2=".8" k3=".2"/>
  <feDiffuseLighting surfaceScale="4.5" diffuseConstant="1.16"><feDistantLight azimuth="240" elevation="58"/></feDiffuseLighting>
  <feGaussianBlur stdDeviation=".5"/>
  <feComposite in2="shape" operator="arithmetic" k1=".74" k3=".27"/>
  <feDropShadow dx=".7" dy="1.3" stdDeviation=".8" flood-color="#3a1408" flood-opacity=".45"/>
</filter>
<filter id="slab" x="-10%" y="-30%" width="120%" height="160%" color-interpolation-filters="sRGB">
  <feTurbulence type="fractalNoise" baseFrequency=".035" numOctaves="3" seed="9" result="noise"/>
  <feDisplacementMap in="SourceGraphic" in2="noise" scale="11" xChannelSelector="R" yChannelSelector="G"/>
  <feGaussianBlur stdDeviation=".5" result="shape"/>
  <feGaussianBlur stdDeviation="6"/>
  <feComposite in2="noise" operator="arithmetic" k2=".68" k3=".32"/>
  <feDiffuseLighting surfaceScale="13" diffuseConstant="1.14"><feDistantLight azimuth="240" elevation="58"/></feDiffuseLighting>
  <feGaussianBlur stdDeviation=".8"/>
  <feComposite in2="shape" operator="arithmetic" k1=".74" k3=".27"/>
  <feDropShadow dx="1.5" dy="4" stdDeviation="3" flood-color="#3a1408" flood-opacity=".45"/>
</filter>
<linearGradient id="noon" x2="0" y2="1"><stop stop-color="#8fcbdc"/><stop offset="1" stop-color="#fbe6c4"/></linearGradient>
<linearGradient id="dusk" x2="0" y2="1"><stop stop-color="#43306e"/><stop offset=".6" stop-color="#c9567a"/><stop offset="1" stop-color="#ffb062"/></linearGradient>

<path id="whorl" class="line" d="M-1 1q-1-3 1.5-3t1 4M-3 3q-2-7 3.5-7.2t3 8M-5.2 4q-2.6-10 5.6-10.4q4 0 5.2 4M5.9 0q.2 3-1 5.5M-7.4 3q-1.5-9 4-11M-1 -8.6q7-.6 9 6"/>
<g id="thumbprint" stroke-width=".65">
  <use href="#whorl" x=".5" y=".6" stroke="#fff" opacity=".4"/>
  <use href="#whorl" stroke="#2a0f08" opacity=".27"/>
</g>
<ellipse id="shadow" rx="31" ry="8" fill="#4a1c0c" opacity=".25"/>
<g id="sun"><circle r="27" fill="#fff3b8" opacity=".35"/><circle class="clay" r="17" fill="#ffd84d"/><use href="#thumbprint" transform="scale(1.2)"/></g>
<rect id="tile" class="clay" x="-33" y="-28" width="66" height="56" rx="15" fill="#f3d9b0"/>
<g id="rock">
  <use href="#shadow" x="3" y="13"/>
  <path class="clay" d="M-27 12q-6-17 4-29q3-19 20-19q15-2 20 14q13 10 11 32q-4 9-28 9t-27-7z" fill="#7f8696"/>
  <ellipse class="clay" cx="20" cy="15" rx="10" ry="7" fill="#9aa0ad"/>
  <use href="#thumbprint" transform="translate(-4 -12) rotate(-20) scale(1.6)"/>
</g>
<g id="lump">
  <path class="clay" d="M-9 2q-1-8 6-9q4-3 8 0q6 3 4 9q-2 5-9 5t-9-5z" fill="#ff7d14"/>
  <ellipse cx="-3" cy="-3.5" rx="2.6" ry="1.4" fill="#ffd09a" opacity=".8" transform="rotate(-20)"/>
</g>

<!-- A rover stands on 0, 0, and takes its color from the class of whatever uses it. -->
<g id="wheel"><circle class="clay" r="8.5" fill="#4a4350"/><circle class="clay" r="3.5" fill="#f6e7c8"/></g>
<g id="chassis">
  <use href="#shadow" x="2" y="3"/>
  <rect class="clay" x="-4" y="-52" width="8" height="18" rx="4" fill="#d9d2c8"/>
  <rect class="clay" x="-27" y="-27" width="54" height="23" rx="10" fill="currentColor"/>
  <use href="#thumbprint" transform="translate(10 -13) rotate(70) scale(.85)"/>
  <use href="#wheel" x="-21" y="-3"/><use href="#wheel" y="-1"/><use href="#wheel" x="21" y="-3"/>
  <rect class="clay" x="-31" y="-43" width="62" height="24" rx="6" fill="#f6efe2"/>
</g>
<g id="solar-panel">
  <rect x="-8.5" y="-4.3" width="17" height="8.6" rx="2" fill="#2c4fa8"/>
  <path class="line" d="M-5 2l3-4M0 2l1.5-2" stroke="#b9dcff" stroke-width="1.1"/>
</g>
<!-- It's flat, so that nobody counts it as another lump. -->
<rect id="smear" x="-8.5" y="-4.3" width="17" height="8.6" rx="2" fill="#e0965a"/>
<g id="head-pip">
  <path class="line" d="M8-10q2-7 6-10" stroke="#4a4350" stroke-width="2"/>
  <circle class="clay" cx="15" cy="-21" r="4.5" fill="#ffe15a"/>
  <ellipse class="clay" rx="20" ry="15" fill="currentColor"/>
  <use href="#thumbprint" transform="translate(-12 4) rotate(-60) scale(.7)"/>
</g>
<g id="head-mo">
  <path class="line" d="M-9-10l-3-8" stroke="#4a4350" stroke-width="2"/>
  <path class="clay" d="M-22-17l16-9q2 8-4 11t-12-2z" fill="#f6efe2"/>
  <rect class="clay" x="-20" y="-14" width="40" height="28" rx="8" fill="currentColor"/>
  <use href="#thumbprint" transform="translate(12 5) rotate(50) scale(.7)"/>
</g>
<g id="eyes" class="clay" fill="#fff"><circle cx="-7.5" cy="-3" r="6.6"/><circle cx="7.5" cy="-3" r="6.6"/></g>
<g id="face-calm">
  <use href="#eyes"/>
  <g fill="#33222b"><circle cx="-6.5" cy="-2.5" r="2.6"/><circle cx="6.5" cy="-2.5" r="2.6"/></g>
  <path class="ink" d="M-3 8q3 1.5 6 0"/>
</g>
<g id="face-smug">
  <use href="#eyes"/>
  <g fill="#33222b"><circle cx="-6" cy="-1" r="2.6"/><circle cx="9" cy="-1" r="2.6"/></g>
  <path d="M-14.5-3a7 7 0 0 1 14 0zM.5-3a7 7 0 0 1 14 0z" fill="currentColor"/>
  <path class="ink" d="M-14-3h13M1-3h13M-5 7.5q7 4 12-2"/>
</g>
<g id="face-glum">
  <use href="#eyes"/>
  <g fill="#33222b"><circle cx="-7" cy="0" r="2.4"/><circle cx="7" cy="0" r="2.4"/></g>
  <path d="M-15-2l13-5q-11-8-13 5zM15-2l-13-5q11-8 13 5z" fill="currentColor"/>
  <path class="ink" d="M-14.5-2l12-5M14.5-2l-12-5M-5 10q5-5 10 0"/>
</g>
<g id="face-joyful">
  <use href="#eyes"/>
  <path class="ink" d="M-11-2q3.5-5 7 0M4-2q3.5-5 7 0"/>
  <path d="M-8 5h16q-1 8-8 8t-8-8z" fill="#33222b"/><ellipse cy="10.8" rx="3.6" ry="2" fill="#f2708a"/>
</g>
<g id="face-asleep">
  <use href="#eyes"/>
  <path class="ink" d="M-11-3q3.5 4 7 0M4-3q3.5 4 7 0"/><circle cx="1" cy="9" r="2" fill="#33222b"/>
</g>
<!-- The splat is one of the rover's lumps. -->
<g id="face-splatted">
  <use href="#eyes"/>
  <circle cx="-7.5" cy="-3" r="1.5" fill="#33222b"/><ellipse cx="-2" cy="9" rx="4" ry="3.5" fill="#33222b"/>
  <g class="clay" fill="#ff7d14">
    <path d="M2-12q-7-8-1-9q4 0 6 4q3-10 7-7q2 2 0 8q9-6 11-1q0 3-6 5q9 3 6 7q-2 2-7 0q4 11-1 12q-4 0-4-8q-3 6-7 3q-2-2 0-6q-9 1-8-4q1-3 4-4z"/>
    <circle cx="30" cy="-21" r="3"/><circle cx="-8" cy="-25" r="2.5"/><circle cx="31" cy="2" r="2.5"/>
  </g>
</g>

<!-- The breeze blows east. -->
<path id="breeze" class="line" stroke="#fff" stroke-width="3.5" d="M-30 0h44q11 0 11-7q-1-7-8-5M-20 8h46q9 0 9 6q-1 6-7 4"/>
<g id="puff" class="clay" fill="#f7b267"><circle cx="-11" cy="2" r="7"/><circle cx="-2" cy="-4" r="9"/><circle cx="9" cy="1" r="8"/><circle cy="5" r="7"/></g>

<!-- The flag's foot stands on 0, 0, and a pennant hangs from the top of the pole. -->
<rect id="flagged-square" x="-34" y="-29" width="68" height="58" rx="15" fill="#f0142f" fill-opacity=".3" stroke="#f0142f" stroke-width="6"/>
<ellipse id="flag" class="clay" rx="5" ry="4" fill="#f0142f"/>
<g id="pennant-east">
  <path class="clay pennant" d="M1 2q12 3 22 2t27 2l-11 12l11 12q-17 4-27 3t-22 1z"/>
  <path class="line" d="M20 10v11m0 6.5v0" stroke="#fff" stroke-width="5"/>
</g>
<g id="pennant-west">
  <path class="clay pennant" d="M-1 2q-12 3-22 2t-27 2l11 12l-11 12q17 4 27 3t22 1z"/>
  <path class="line" d="M-20 10v11m0 6.5v0" stroke="#fff" stroke-width="5"/>
</g>

<!-- These three go around a rover, and share its origin. -->
<path id="sparkle" class="clay" d="M0-9q1.5 7.5 9 9q-7.5 1.5-9 9q-1.5-7.5-9-9q7.5-1.5 9-9z" fill="#fffbd0"/>
<g id="calling-home">
  <use href="#sparkle" x="-34" y="-48"/><use href="#sparkle" x="35" y="-24"/><use href="#sparkle" transform="translate(30 -52) scale(.6)"/>
  <path class="line" d="M-7-86q7-5 14 0M-11-91q11-8 22 0M-15-96q15-11 30 0" stroke="#fffbd0" stroke-width="2"/>
  <circle class="clay" cy="-117" r="11" fill="#3f8fe0"/>
  <path d="M-7-122q5-5 8-2q0 4-3 5q0 5-3 3zM3-116q5-3 6 0q-1 6-5 6z" fill="#63c36b"/>
</g>
<g id="sulking">
  <path class="line" d="M-12-100l-2 6M-2-98l-2 6M8-100l-2 6M17-98l-2 6" stroke="#7fb5e8" stroke-width="2"/>
  <g class="clay" fill="#6c6880"><circle cx="-13" cy="-110" r="8"/><circle cy="-115" r="11"/><circle cx="14" cy="-110" r="8"/><rect x="-13" y="-110" width="27" height="8"/></g>
</g>
<g id="snoring" fill="#fffbd0" font-weight="bold"><text x="22" y="-88" font-size="10">z</text><text x="29" y="-98" font-size="14">Z</text></g>
</defs>
