:-'
.
' -
.. -
 

 .-----.'-.- '--
..
..-.
--.

--- .'-'-
-' 
 .
.'
.-'
 
.'.' 
 .'

-- -
'-'  .'
'
.

---

 -'.'.
. .'
 
   
-' .-''
' .
''.. ' .-.-.

 
.

-. -.
 -'...
 . '''' '
.
 .'-'-.

.-..
-- 
-..-' - .
-. 

 '-'

 '.-.....'
 
 


'.
..-.
-'
.''
 ..'..-.-'. .
-. .'''-
- -'
.
' .''''-' ' .''-
--'-
 
 ' -'
.'
--
.-' 
 ' 
 ''

    --
---'  .-.
..'.- 
... '.

'' .
.
'
' 
-
.'
''.


-  - 
'. .''.
-.'
'
''
 . --
-.--.--'- -''.-
   .'- '- -

'.



-'- '.--  -
.
 - -....
.--'   '. -

.---.
... '
 
 '' . ---' .''  '  
 '-
  

'  .

 .- '
-'.


  --'- . -.
-'..

. .- ''.--.
.  -' 

    .
 
- 
'

 -  '' '' .
'.-'  -''' .
--.  '-
.
'-----

'-' ---.
-..
...'-. 
.
.-.' .'.
  ' 
-
  '

 

- -

 -'- '..--.

'. 
' .-- .-' '...'
 .--'
-- 
  
-.

-  '.'.-
-

-
 ' '
  
. '-
-
  


--
' 



 ' '.
.'
.'. 
 
.-'   .
''----..-'.'.
'
''    ..
. 
 '
 ' . . .'''-.-.''
  '- -'
. ..    
 --.'--' . . 
''' '-'---'''.- .  -- ' '--

.'' 

.--


...'

 --'''-.  

-
'.
-.-
.-. --'-.-.' 
 -.
  
'
   -
- - 

 .'.-
 ..  ' . ...''--

-
-
.


-.--------
'
-.'.
 


'.'
..''- '.'--'.  
...
.
'
.'
- ' - '--''.
 ''  
'- 
 '-
.- .
''-' 
- '..
.  '-
  -  .

 
' '- 
 .' '.

' '-'.

''-'.''.
.'.
--  ----  

. . 
 
 .  . ' ' .
-
'
.--

-''-
 . -'
 -.'
 .''-.

.-..'. .

-
-

  '.'-
'..'

-  .
'..'-
'..-
-''
-'' . ..
'
-'. 

..'


  '. ..'

-'--'

''.'-
'-..'

'
 
'-.  .--.'
--
'
' '-  .- .- 
 
.
.'

 ..'.-  .-
' 
'.'.'.-  --   '' -.
 
-. 
.
'  '

  - .  .-
''.'  ''
-'
.-.

-.-'
'' .-
 '--
.'.'-..'

- - -
' '''.---' .'''-' ..-  
'.-.-.. .' 
 '
 -
 .'.
' . 
'
 -
-.