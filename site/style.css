@import "stet/look";
@import "./styles/page.css";
@import "./styles/chart.css";
@import "./styles/panels.css";
@import "./styles/print.css";

@palette { color: #0b7285; gray: cool }

:root {
  --font-size: 15px;
  --background: var(--card);
  --desk: light-dark(#f1f5f6, #0d1315);
  --curve: light-dark(#0b7285, #4fd1e5);
  --band: light-dark(#334155, #cbd5e1);
  --band-fill: light-dark(#0b728514, #4fd1e514);
  --missed: light-dark(#c2255c, #f783ac);
  --jump: light-dark(#3b48c4, #91a7ff);
  --met: light-dark(#22753a, #69db7c);
}
