<svg xmlns="http://www.w3.org/2000/svg" viewBox="0 0 56 44">
  <path d="M0 0h56v1.5H0z"/>
  <path fill-rule="evenodd" d="M4 1.5h48V36l-4 5-4-5-4 5-4-5-4 5-4-5-4 5-4-5-4 5-4-5-4 5-4-5z
    M28 18q-5-6 0-11q5 5 0 11z M28 22q-5 6 0 11q5-5 0-11z M26 20q-6-5-11 0q5 5 11 0z M30 20q6-5 11 0q-5 5-11 0z
    M24 16q-5 0-5-5q5 0 5 5z M32 16q5 0 5-5q-5 0-5 5z M24 24q-5 0-5 5q5 0 5-5z M32 24q5 0 5 5q-5 0-5-5z
    M10 7l2.5 3-2.5 3-2.5-3z M10 17l2.5 3-2.5 3-2.5-3z M10 27l2.5 3-2.5 3-2.5-3z
    M46 7l2.5 3-2.5 3-2.5-3z M46 17l2.5 3-2.5 3-2.5-3z M46 27l2.5 3-2.5 3-2.5-3z"/>
</svg>
