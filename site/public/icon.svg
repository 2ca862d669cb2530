<svg xmlns="http://www.w3.org/2000/svg" viewBox="-17 -20 34 34">
  <path fill="#666f89" d="M-12 -2 -10.5 -18 -1 -9ZM12 -2 10.5 -18 1 -9Z"/>
  <path fill="#666f89" d="M-12 0Q-12 -11 0 -11T12 0L14.5 4Q8 12.5 0 12.5T-14.5 4Z"/>
  <path fill="#fff" d="M0 1Q-1.5 -7 -5.5 -6.5Q-10 -5 -10.5 2L-12.5 4.5Q-7 12 0 12T12.5 4.5L10.5 2Q10 -5 5.5 -6.5Q1.5 -7 0 1Z"/>
  <circle cx="-5" cy="-0.5" r="2.2" fill="#2b8cf0"/>
  <circle cx="5" cy="-0.5" r="2.2" fill="#2b8cf0"/>
  <ellipse cy="5" rx="2.8" ry="2" fill="#1b1c2b"/>
</svg>
