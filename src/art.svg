<pattern id="grass" width="74" height="58" patternUnits="userSpaceOnUse">
  <path d="M10 16l-3-6m5 6v-8m2 8l3-6M48 46l-3-6m5 6v-8m2 8l3-6" stroke="#6b7a2a" opacity=".55"/>
</pattern>
<pattern id="shingles" width="18" height="20" patternUnits="userSpaceOnUse">
  <rect width="18" height="20" fill="#7a4b22"/>
  <path d="M0 9.5h18M0 19.5h18M4 0v10M13 10v10" stroke="#452a14"/>
</pattern>
<g id="window" stroke="#452a14" stroke-width="1.3">
  <path d="M-31-26h12v52h-12zM19-26h12v52h-12z" fill="#6b7a2a"/>
  <path d="M-28-17h6m-6 8h6m-6 9h6m-6 9h6m-6 8h6M22-17h6m-6 8h6m-6 9h6m-6 9h6m-6 8h6"/>
  <rect x="-19" y="-26" width="38" height="52" fill="#ebc85c"/>
  <path d="M-19-26h14q-2 20-14 30zM19-26h-14q2 20 14 30z" fill="#fbf4dc" stroke-width=".8"/>
  <path d="M-19 0h38M0-26v52"/>
  <rect x="-23" y="26" width="46" height="4" fill="#fbf4dc"/>
</g>
<g id="mother" stroke="#452a14" stroke-width="1.3">
  <path d="M-31-26h12v52h-12zM19-26h12v52h-12z" fill="#6b7a2a"/>
  <path d="M-28-17h6m-6 8h6m-6 9h6m-6 9h6m-6 8h6M22-17h6m-6 8h6m-6 9h6m-6 9h6m-6 8h6"/>
  <rect x="-19" y="-26" width="38" height="52" fill="#ebc85c"/>
  <path d="M-14 26q0-15 14-15t14 15z" fill="#6b7a2a"/>
  <path d="M-10 4q-5-14 3-19q0-8 7-8t7 8q8 5 3 19z" fill="#452a14"/>
  <ellipse cy="1" rx="7.5" ry="9" fill="#fbf4dc" stroke-width="1"/>
  <path d="M-5-1h3.5M1.5-1h3.5M-2 5.5h4" stroke-width="1.1"/>
  <rect x="-23" y="26" width="46" height="4" fill="#fbf4dc"/>
</g>
