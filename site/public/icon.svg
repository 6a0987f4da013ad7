<svg xmlns="http://www.w3.org/2000/svg" viewBox="0 0 32 32">
  <path d="M8 15h16l-8 17z" fill="#e8b062"/>
  <path d="M7 11a9 9 0 0 1 18 0c3 5-2 7-4.5 5-2 2.5-7 2.5-9 0-2.5 2-7.5 0-4.5-5z" fill="#dc2f55"/>
</svg>
