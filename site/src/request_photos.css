.add-photo, .close { width: 100% }
.close { margin-top: 1rem }
.see-photo { display: flex; margin-block: 0.4rem }
.enlarged { width: 56rem }
.enlarged img { width: 100%; max-height: 65dvh; object-fit: contain }
.queue:not(:has(li)) { display: none }
