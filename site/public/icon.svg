<svg xmlns="http://www.w3.org/2000/svg" viewBox="-16 -16 32 32">
  <circle r="15" fill="#f2b84b"/>
  <path d="M0 0H15A15 15 0 0 1 10.6 10.6ZV15A15 15 0 0 1-10.6 10.6ZH-15A15 15 0 0 1-10.6-10.6ZV-15A15 15 0 0 1 10.6-10.6Z" fill="#b8336a"/>
  <circle r="2" fill="#0d121b"/>
</svg>
