<pattern id="grass" width="74" height="58" patternUnits="userSpaceOnUse">
  <path d="M10 16l-3-6m5 6v-8m2 8l3-6M48 46l-3-6m5 6v-8m2 8l3-6" stroke="#6b7a2a" opacity=".55"/>
</pattern>
<pattern id="shingles" width="18" height="20" patternUnits="userSpaceOnUse">
  <rect width="18" height="20" fill="#7a4b22"/>
  <path d="M0 9.5h18M0 19.5h18M4 0v10M13 10v10" stroke="#452a14"/>
</pattern>
<g id="window" stroke="#452a14" stroke-width="1.3">
  <path d="M-31-26h12v52h-12zM19-26h12v52h-12z" fill="#6b7a2a"/>
  <path d="M-28-17h6m-6 8h6m-6 9h6m-6 9h6m-6 8h6M22-17h6m-6 8h6m-6 9h6m-6 9h6m-6 8h6"/>
  <rect x="-19" y="-26" width="38" height="52" fill="#ebc85c"/>
  <path d="M-19-26h14q-2 20-14 30zM19-26h-14q2 20 14 30z" fill="#fbf4dc" stroke-width=".8"/>
  <path d="M-19 0h38M0-26v52"/>
  <rect x="-23" y="26" width="46" height="4" fill="#fbf4dc"/>
</g>
<g id="mother" stroke="#452a14" stroke-width="1.3">
  <path d="M-31-26h12v52h-12zM19-26h12v52h-12z" fill="#6b7a2a"/>
  <path d="M-28-17h6m-6 8h6m-6 9h6m-6 9h6m-6 8h6M22-17h6m-6 8h6m-6 9h6m-6 9h6m-6 8h6"/>
  <rect x="-19" y="-26" width="38" height="52" fill="#ebc85c"/>
  <path d="M-14 26q0-15 14-15t14 15z" fill="#6b7a2a"/>
  <path d="M-10 4q-5-14 3-19q0-8 7-8t7 8q8 5 3 19z" fill="#452a14"/>
  <ellipse cy="1" rx="7.5" ry="9" fill="#fbf4dc" stroke-width="1"/>
  <path d="M-5-1h3.5M1.5-1h3.5M-2 5.5h4" stroke-width="1.1"/>
  <rect x="-23" y="26" width="46" height="4" fill="#fbf4dc"/>
</g>
<g id="swing" stroke="#452a14" stroke-width="1.4">
  <path d="M-44-29v18M44-29v18M-44-29l-7 41M44-29l7 41" stroke-dasharray="2 3" stroke-width="2"/>
  <path d="M-44-14h88v24h-88z" fill="#6b7a2a"/>
  <path d="M-33-14v24m11-24v24m11-24v24m11-24v24m11-24v24m11-24v24m11-24v24" stroke-width="1"/>
  <path d="M-46-17h92v5h-92zM-44 10h88l9 14h-106z" fill="#8b9a3c"/>
  <path d="M-47 15h94M-50 19.5h100" stroke-width=".8"/>
  <path d="M-53 24h106v4h-106z" fill="#6b7a2a"/>
  <path d="M-44 0l-8 9v14M44 0l8 9v14" fill="none" stroke-width="3"/>
  <path d="M18-5q10 2 20-1q-2 9 1 19q-10-2-21 1q2-10 0-19z" fill="#dba627"/>
</g>
<g id="skate" stroke="#452a14" stroke-width="1.4">
  <path d="M-18-17h17q0 12 9 14q13 2 12 9h-39q2-10 1-23z" fill="#fbf4dc"/>
  <path d="M-6-13h5m-4 4h5m-3 4l4-1m0 4l3-2" stroke-width="1.1"/>
  <path d="M-20 7h41" stroke-width="3"/>
  <g fill="#dba627"><circle cx="-12" cy="13" r="5"/><circle cx="12" cy="13" r="5"/></g>
  <path d="M-12 13h.1M12 13h.1" stroke-width="2.5"/>
</g>
<g id="dog" stroke="#452a14" stroke-width="1.4">
  <path d="M-30 0q-9-5-8-18q4 10 12 13z" fill="#96591f"/>
  <path d="M-32 3q0-10 12-10h28l12-6l5 16q0 7-4 9v4q6 0 6 4h-13v-7q-18 4-35 0v3q5 0 5 4h-13z" fill="#fbf4dc"/>
  <path d="M-24-6.5q2-.5 4-.5h22q0 13-12 13t-14-12.5z" fill="#96591f"/>
  <path d="M13-12q2-9 11-8q5 0 7 6l7 3q2 8-6 10q-12 2-19-11z" fill="#fbf4dc"/>
  <path d="M19-19q-9 3-9 19q1 8 7 6q6-4 2-25z" fill="#6a3d17"/>
  <path d="M23.5-13.5h5M26-12.5v.5M28-4q4 1 8-1" fill="none"/>
  <circle cx="37.5" cy="-10" r="2" fill="#452a14"/>
</g>
<g id="rake" stroke="#452a14" stroke-width="1.4">
  <path d="M-64 7l106-5v5l-106 5q-3-2.5 0-5z" fill="#c98f45"/>
  <path d="M40 4.5l12-8M40 4.5l18 7" stroke-width="2"/>
  <path d="M49-7l13 22" stroke-width="3.5"/>
  <path d="M49-7l2-10M51.6-2.6l3-11M54.2 1.8l4-11M56.8 6.2l4.5-11M59.4 10.6l4.5-11M62 15l4-11" stroke-width="1.8"/>
</g>
<g id="hammock" stroke="#452a14" stroke-width="1.4">
  <path d="M-69-26h7v52h-7zM62-26h7v52h-7z" fill="#96591f"/>
  <path d="M-62-18l20 10M-62-18l16 20M-62-18l18 15M62-18l-20 10M62-18l-16 20M62-18l-18 15" stroke-width="1"/>
  <path d="M-42-8q42 18 84 0l4 10q-46 34-92 0z" fill="#fbf4dc"/>
  <path d="M-42-4.5q42 22 84 0M-43.5 0q43.5 29 87 0" fill="none" stroke="#6b7a2a" stroke-width="3"/>
  <path d="M-32 11v5m8-2v5m8-2v5m8-4v5m8-4v5m8-6v5m8-6v5m8-8v5m8-8v5" stroke-width="1"/>
</g>
<g id="bloom" stroke="#452a14">
  <path d="M-4-9q4-4 8 0q6-1 5 5q4 4 0 8q1 6-5 5q-4 4-8 0q-6 1-5-5q-4-4 0-8q-1-6 5-5z" fill="#fbf4dc"/>
  <path d="M-4-4h.1M3-5h.1M0 0h.1M-5 3h.1M5 2h.1M1 6h.1" stroke="#96591f" stroke-width="2"/>
</g>
<g id="hydrangea" stroke="#452a14" stroke-width="1.4">
  <path d="M-26 28q-12-2-8-13q-8-9 2-17q-3-14 10-15q4-13 16-9q9-7 17 0q13-1 14 11q12 4 8 16q8 9 0 16q2 11-10 11z" fill="#5c6b22"/>
  <g stroke-width="1">
    <use href="#bloom" x="-19" y="-4"/><use href="#bloom" x="0" y="-15"/><use href="#bloom" x="20" y="-3"/>
    <use href="#bloom" x="-11" y="15"/><use href="#bloom" x="12" y="15"/>
  </g>
</g>
<g id="hose" fill="none">
  <path d="M-63 12q14 4 26-2c24-10 8-30-6-22s6 26 28 24c30-4 20-32 4-26s-2 28 22 26q16-2 22-10t20-6" stroke-width="6" stroke="#452a14"/>
  <path d="M-63 12q14 4 26-2c24-10 8-30-6-22s6 26 28 24c30-4 20-32 4-26s-2 28 22 26q16-2 22-10t20-6" stroke-width="3.4" stroke="#8b9a3c"/>
  <path d="M52-8l13 3v3l-13 2z" fill="#dba627" stroke="#452a14" stroke-width="1.3"/>
</g>
<g id="wheelbarrow" stroke="#452a14" stroke-width="1.4">
  <path d="M-45-12l28 16l48 7M-14 4l-5 18h-4M-19 21l16-14" fill="none" stroke-width="3"/>
  <circle cx="32" cy="11" r="11" fill="#452a14"/><circle cx="32" cy="11" r="6" fill="#fbf4dc"/>
  <path d="M-24-18h64l-22 24h-34z" fill="#6b7a2a"/>
  <path d="M-26-21h68v4h-68z" fill="#8b9a3c"/>
</g>
<g id="birdbath" stroke="#452a14" stroke-width="1.4" fill="#fbf4dc">
  <path d="M-5-2h10q-3 14 4 23h5v6h-28v-6h5q7-9 4-23z"/>
  <path d="M-23-10q3 11 23 11t23-11z"/>
  <ellipse cy="-10" rx="23" ry="4.5" fill="#bcc278"/>
  <path d="M22-22l-7 2q-4 0-5-5q-5-3-7 1l-3 1l3 1q0 8 7 8q7 0 12-8z" fill="#96591f" stroke-width="1"/>
</g>
<g id="gnome" stroke="#452a14" stroke-width="1.4">
  <path d="M-11 3h22l3 17h-28z" fill="#6b7a2a"/>
  <path d="M-13 21h11v4h-12zM2 21h11l1 4h-12z" fill="#452a14"/>
  <path d="M-9-7h18q4 14-9 23q-13-9-9-23z" fill="#fbf4dc"/>
  <path d="M-11-6l12-19l10 19z" fill="#96591f"/>
  <path d="M-4-2.5h.1M4-2.5h.1" stroke-width="2.2"/><circle cy="1" r="2.4" fill="#dba627" stroke-width="1"/>
</g>
<g id="pool" stroke="#452a14" stroke-width="1.4">
  <path d="M-45-5v10a45 17 0 0 0 90 0v-10z" fill="#6b7a2a"/>
  <ellipse cy="-5" rx="45" ry="17" fill="#fbf4dc"/>
  <ellipse cy="-5" rx="38" ry="12" fill="#a9b568"/>
  <path d="M-28-5q4-3 8 0t8 0M-12 2q4-3 8 0t8 0" fill="none" stroke-width="1"/>
  <path d="M8-9l5 2h5q-3-7 3-7q4 0 3 4l3 1l-3 1q2 7-7 7t-9-8z" fill="#dba627" stroke-width="1"/>
</g>
<g id="flamingo" stroke="#452a14" stroke-width="1.4">
  <path d="M-4 6v23M1 6l7 10l-12 2" fill="none"/>
  <path d="M-20 3q6-12 18-11q6 0 10 3q4-1 0-8q-6-12 3-16q7-1 8 6l-4 1q-4-4-4 0q0 3 3 8q5 12-3 17q-8 8-20 3z" fill="#d9975a"/>
  <path d="M19-23q2 5-1 8l-3-7z" fill="#452a14"/>
  <path d="M-11 0q7 5 15-2M13-25.5h.1" fill="none"/>
</g>
<g id="rocker" stroke="#452a14" fill="none">
  <path d="M-24 18q22 16 48 0" stroke-width="3.5"/>
  <path d="M-19-26l8 32l-2 17M13-6v29M-14-7h30" stroke-width="3.5"/>
  <path d="M-6-7v12M3-7v12" stroke-width="1.6"/>
  <path d="M-11 3h26q4 3 0 6h-26zM-17-24q7-1 9 14l-5 1z" fill="#6b7a2a" stroke-width="1.4"/>
</g>
<g id="bottles" stroke="#452a14" stroke-width="1.3" fill="#fbf4dc">
  <path d="M-17-14h6v5l3 6v19h-12v-19l3-6zM-3-14h6v5l3 6v19h-12v-19l3-6zM11-14h6v5l3 6v19h-12v-19l3-6z"/>
  <path d="M-17-15h6M-3-15h6M11-15h6" stroke-width="3"/>
  <path d="M-22 4h44v12h-44zM-22 10h44" fill="none"/>
</g>
<g id="cricket" stroke="#2f1b0b" fill="none">
  <path d="M-11 2q0-5 9-5h7q6-1 7 3q0 4-5 4q-9 3-18-2z" fill="#2f1b0b" stroke="#fbf4dc" stroke-width="2" paint-order="stroke"/>
  <path d="M0 3l-8-10l-4 15h-3" stroke-width="1.7"/>
  <path d="M2 4l-2 4h-2M6 4l2 4h2M-11 2l-5-1" stroke-width="1.1"/>
  <path d="M10-2q2-6 8-7M11-1q4-3 8-2" stroke-width=".9"/>
  <path d="M8.5-.5h.1" stroke="#fbf4dc" stroke-width="1.8"/>
</g>
<g id="cricket-west"><use href="#cricket" transform="scale(-1 1)"/></g>
<g id="drowsy" stroke="#452a14" fill="none"><path d="M16.5-17h4l-4 5h4M19.5-24h3l-3 4h3"/></g>
<g id="shrill" stroke="#fbf4dc" stroke-width="1.6">
  <path d="M18-17l4-1.5M17-22l3-3M18-12h4M-18-17l-4-1.5M-17-22l-3-3M-18-12h-4"/>
</g>
