.field { display: flex; flex-wrap: wrap; gap: .5rem }
.vacant { opacity: .2 }
