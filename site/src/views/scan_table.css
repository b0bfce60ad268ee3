.scans { display: grid; grid-template-columns: minmax(0, 1fr); gap: 8px; }
.log { max-height: 32rem; font-size: 0.8rem; }
.scan { white-space: normal; }
