<svg xmlns="http://www.w3.org/2000/svg" viewBox="-28 -47 56 70">
  <ellipse rx="26" ry="22" fill="#a5e07c"/>
  <path d="M-15 -20C-17 -48 17 -48 15 -20ZM-23 -23Q0 -16 23 -23V-18Q0 -11 -23 -18Z" fill="#b9773f"/>
  <path d="M-14 0h0M0 -4h0M14 0h0" stroke="#fffdf5" stroke-width="13" stroke-linecap="round"/>
  <path d="M-14 0h0M0 -4h0M14 0h0" stroke="#2c2a3d" stroke-width="6" stroke-linecap="round"/>
  <path d="M-9 11Q0 19 9 11" fill="none" stroke="#2c2a3d" stroke-width="3" stroke-linecap="round"/>
</svg>
