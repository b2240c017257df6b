.add-photo, .close { width: 100% }
.close { margin-top: 1rem }
.thumbnail { display: block; margin-block: 0.4rem }
.thumbnail img { display: block; width: 14rem; max-width: 100%; aspect-ratio: 4 / 3; border-radius: 0.5rem; object-fit: cover }
.enlarged { width: 56rem }
.enlarged img { width: 100%; max-height: 65dvh; object-fit: contain }
.queue:not(:has(li)) { display: none }
