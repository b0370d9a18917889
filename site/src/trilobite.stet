// The app's mark.
pub view Trilobite() {
  <svg
    class="trilobite"
    viewBox="0 0 48 48"
    aria-hidden="true"
    fill="none"
    stroke="currentColor"
    stroke-width="2"
    stroke-linecap="round"
    stroke-linejoin="round"
  >
    // These are the head shield, the middle lobe, the ribs and the tail.
    <path d="M6 29C4 13 12 3 24 3s20 10 18 26c-1-5-2-9-5-11H11c-3 2-4 6-5 11z"/>
    <path d="M19 13c0-7 10-7 10 0l-2 24c-1 5-5 5-6 0z"/>
    <path d="M11 25q13-5 26 0M12 30q12-5 24 0M13 35q11-5 22 0"/>
    <path d="M15 39q9-4 18 0c-2 9-16 9-18 0z"/>
    <circle cx="14" cy="13" r="1"/>
    <circle cx="34" cy="13" r="1"/>
  </svg>
}
