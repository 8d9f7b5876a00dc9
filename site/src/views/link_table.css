.aside { overflow-wrap: anywhere }
.tag { white-space: nowrap }
