<defs>
<!-- Each prop stands on its origin or hangs from it, and takes its outline from the picture. -->
<g id="stove"><path d="M-27 0v-8M27 0v-8" stroke-width="5"/><rect x="-33" y="-64" width="66" height="57" rx="6" fill="#fffdf5"/><path d="M-33-50h66"/><rect x="-22" y="-43" width="44" height="28" rx="5" fill="#dd8494"/><path d="M-12-36h24" stroke="#fffdf5"/><path d="M-20-57h0M-7-57h0M7-57h0M20-57h0" stroke-width="5"/><path d="M-24-67h22M6-67h18" stroke-width="4"/></g>
<g id="pan"><path d="M-25-68q-3-7 3-11q5 4 4 11q-1-8 5-12q6 4 5 12q-1-7 4-11q6 4 3 11z" fill="#f08a4b" stroke="none"/><path d="M-34-95h42l-4 15q-1 3-4 3h-26q-3 0-4-3z" fill="#c9566b"/><path d="M8-92l26-6" stroke-width="5"/><path d="M-25-102q-7-7 0-14t0-14M-13-102q-7-9 0-18t0-18M-1-102q-7-7 0-14t0-14" stroke="#b9791a"/></g>
<g id="kettle"><path d="M-22-86q9-20 18 0"/><path d="M-2-76l10-10" stroke-width="4"/><path d="M-27-69q0-20 14-20t14 20z" fill="#8fd0b8"/></g>
<g id="table"><path d="M-28 0l3-46M28 0l-3-46" stroke-width="4"/><path d="M-36-52h72v14q-6 7-12 0q-6 7-12 0q-6 7-12 0q-6 7-12 0q-6 7-12 0q-6 7-12 0z" fill="#fffdf5"/></g>
<g id="chair"><path d="M-13 0v-30l-4-38M13 0v-30M-13-13h26" stroke-width="4"/><rect x="-15" y="-35" width="31" height="7" rx="3" fill="#c9566b"/><rect x="-20" y="-70" width="8" height="23" rx="4" fill="#c9566b"/></g>
<g id="pulled_chair"><path d="M-8-6v-62M26-5v-30" stroke-width="3.5"/><path d="M-23 0v-30l-3-44M13 0v-30M-23-13h36" stroke-width="4"/><path d="M-25-33l16-9h37l-13 9v6h-40z" fill="#c9566b"/><path d="M-29-78l22-6 1 19-22 7z" fill="#c9566b"/></g>
<g id="bowl"><path d="M2-62l13-12"/><path d="M-13-64h26q-1 11-13 11t-13-11z" fill="#8fd0b8"/></g>
<g id="vase"><path d="M0-66l-7-16M0-66l8-19"/><circle cx="-8" cy="-85" r="5" fill="#dd8494"/><circle cx="9" cy="-88" r="5" fill="#fffdf5"/><path d="M-4-70h8q8 17-4 17t-4-17z" fill="#8fd0b8"/></g>
<g id="cat"><path d="M10-55q16 0 13-16" stroke-width="4"/><path d="M-12-53q-3-13 2-21l-3-7v-12l6 5h6l6-5v13q11 10 7 27z" fill="#24504b"/><path d="M-8-82h0M0-82h0" stroke="#fffdf5" stroke-width="3"/></g>
<g id="teapot"><path d="M10-67q12 0 0 10M-10-60l-9-9" stroke-width="3"/><ellipse cy="-63" rx="12" ry="10" fill="#dd8494"/><path d="M0-76h0" stroke-width="5"/></g>
<g id="window"><rect x="-29" y="-170" width="58" height="62" rx="3" fill="#3d5a7a"/><path d="M0-170v62M-29-139h58" stroke="#fffdf5"/><path d="M-33-173h22q-1 27-15 38l2 27h-9zM33-173h-22q1 27 15 38l-2 27h9z" fill="#fffdf5"/><path d="M-38-173h76M-36-107h72" stroke-width="4"/></g>
<g id="shelf"><rect x="-33" y="-152" width="16" height="24" rx="3" fill="#dd8494"/><rect x="-11" y="-146" width="15" height="18" rx="3" fill="#fffdf5"/><circle cx="22" cy="-141" r="13" fill="#8fd0b8"/><circle cx="22" cy="-141" r="6" fill="#fffdf5"/><path d="M-38-127h76" stroke-width="4"/><path d="M-22-127v12M-6-127v16"/><circle cx="-22" cy="-111" r="4"/><path d="M-11-111h10q0 7-5 7t-5-7z" fill="#fffdf5"/></g>
<g id="plates"><circle cx="-26" cy="-134" r="13" fill="#fffdf5"/><circle cx="-26" cy="-134" r="6" fill="#8fd0b8" stroke="none"/><circle cx="2" cy="-154" r="16" fill="#fffdf5"/><circle cx="2" cy="-154" r="8" fill="#dd8494" stroke="none"/><circle cx="29" cy="-132" r="12" fill="#fffdf5"/><circle cx="29" cy="-132" r="5" fill="#3d5a7a" stroke="none"/></g>
<g id="washing"><path d="M-56-172q56 22 112 0"/><path d="M-38-166l13 3-3 23 8 4q1 8-8 7l-13-6z" fill="#dd8494"/><path d="M-13-161h26v36h-26z" fill="#fffdf5"/><path d="M-13-133h26" stroke="#dd8494"/><path d="M24-163l13-3 3 23 8 2q3 8-6 9l-14-3z" fill="#8fd0b8"/></g>
<g id="lamp"><path d="M0 0v22"/><circle cy="39" r="6" fill="#fffdf5"/><path d="M-18 38q2-17 18-17t18 17z" fill="#c9566b"/></g>
<g id="open_door"><path d="M-3 0v-84l-25-16v112z" fill="#c9566b"/><path d="M-9-48v-29l-13-8v36zM-9-7v-31l-13 1v36z" stroke="#f5bcc5" stroke-width="1.5"/><path d="M-33-43h0" stroke-width="7"/></g>
<g id="shut_door"><path d="M-11-44h22" stroke-width="6"/><rect x="-6" y="-86" width="12" height="86" fill="#c9566b"/></g>
<g id="open_stair_door"><rect x="-46" y="0" width="8" height="26" rx="2" fill="#c9566b"/><rect x="38" y="0" width="8" height="26" rx="2" fill="#c9566b"/></g>
<g id="shut_stair_door"><rect x="-46" y="-2" width="92" height="20" rx="3" fill="#c9566b"/><text y="13" font-size="14" text-anchor="middle" fill="#fffdf5" stroke="none">door shut</text></g>
<g id="neighbor"><path d="M-5 0v-16M5 0v-16" stroke-width="4"/><path d="M-14-15l5-30q9-7 18 0l5 30z"/><path d="M5-67l15-4-9 13a11 11 0 1 1-6-9z" fill="#f8d9c4"/><path d="M2-69q-17-2-12 17q8-5 12-17z" fill="#24504b"/><path d="M3-62q2 2 4 0" fill="none" stroke-width="1.5"/><path d="M25-76q4-6 9-3t9-3M26-67q5-4 9 0t9-1" fill="none" stroke="#b9791a" stroke-width="2"/></g>
<g id="footprint"><g fill="#6a3d26" stroke="#fdf6e4" stroke-width="2.5" paint-order="stroke"><path d="M-18-4q7 2 10-2q4-5 11-4.5q10 1 10 9q-1 12-13 12q-8 0-18-3q-6-1-6-6.5t6-5z"/><circle cx="17" cy="-7" r="3.8"/><circle cx="18" cy="0" r="2.6"/><circle cx="16" cy="5.5" r="2.4"/><circle cx="12.5" cy="10" r="2.1"/><circle cx="8" cy="12.8" r="1.8"/></g></g>
<g id="chimney"><path d="M-16-110v-20h13v20M5-110v-26h13v26" fill="#dd8494"/><path d="M-26 0v-100h52v100" fill="#fdf6e4"/><rect x="-31" y="-112" width="62" height="13" rx="3" fill="#f5bcc5"/></g>
<g id="attic_window"><circle r="30" fill="#fdf6e4"/><circle r="21" fill="#3d5a7a"/><path d="M-21 0h42M0-21v42" stroke="#fdf6e4"/></g>
<g id="moon"><path d="M8-42a42 42 0 1 0 32 58a36 36 0 0 1-32-58z" fill="#fdf6e4"/></g>
<g id="star"><path d="M0-12q2 10 12 12q-10 2-12 12q-2-10-12-12q10-2 12-12z" fill="#fdf6e4" stroke="none"/></g>
<g id="tree"><path d="M0 0v-120M0-80l22-30" stroke-width="9"/><path d="M-40-104a32 32 0 0 1-14-56a36 36 0 0 1 28-50a33 33 0 0 1 60 6a34 34 0 0 1 22 50a31 31 0 0 1-24 50a52 40 0 0 1-72 0z" fill="#5fae93"/><path d="M-30-140h0M-14-186h0M24-176h0M6-142h0M34-130h0M-40-168h0" stroke="#f5bcc5" stroke-width="13"/></g>
<g id="street_lamp"><path d="M0 0v-170" stroke-width="6"/><path d="M0-6v-28" stroke-width="12"/><path d="M-10-170l-8-36h36l-8 36z" fill="#fffdf5"/><path d="M-22-206l22-18 22 18z" fill="#24504b"/></g>
</defs>
