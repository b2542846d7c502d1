<svg xmlns="http://www.w3.org/2000/svg" viewBox="0 0 32 32">
  <path d="M16 8V1l7 2.5-7 2.5" fill="#e9b44c" stroke="#e9b44c" stroke-linejoin="round"/>
  <path d="M5 18h22l1.5 12h-25z" fill="#fbefd5"/>
  <path d="M5 18h4.4L8.5 30h-5zM22.6 18H27l1.5 12h-5z" fill="#d0453b"/>
  <path d="M16 20c-.5 4-2 7.5-4.5 10h9c-2.5-2.5-4-6-4.5-10z" fill="#3a1518"/>
  <path d="M16 7c-3 5-8 9-14 11 1.5 3 5.5 3 7 0 1.5 3 5.5 3 7 0 1.5 3 5.5 3 7 0 1.5 3 5.5 3 7 0-6-2-11-6-14-11z" fill="#d0453b"/>
  <path d="M16 7c-1.5 4-4 8-7 11 1.5 3 5.5 3 7 0zM16 7c1.5 4 4 8 7 11 1.5 3 5.5 3 7 0-6-2-11-6-14-11z" fill="#fbefd5"/>
</svg>
