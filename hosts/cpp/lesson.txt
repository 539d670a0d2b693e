After two months of calm:
                                                                      %%%%%%%%%
                                                                      %%%%%%%%%
                                                                      %%%%%%%%%
                                                                      %%%%%%%%%
                                                                      ---------
                                                                      ---------
                                                                      ---------
                                                                      ---------
                                                                      ---------
                                                                      ---------
                                                                      ---------
                                                                      ---------
                                                                      ---------
                                                                    ###########
                                                                    ###########
                                                                  ...==========
                                                                  ,,,==========
                                                              ....,,,==========
                                                       .......oo,,,,,==========
                                          .............ooo/////////////////////
                           ...............o,///////////////////////////////////
                ...........ooo,////////////////////////////////////////////////
  ..............,,/////////////////////////////////////////////////////////////
..,,///////////////////////////////////////////////////////////////////////////

After the storm:
                                                                      %%%%%%%%%
                                                                      %%%%%%%%%
                                                                      %%%%%%%%%
                                                                      %%%%%%%%%
                                                                      ---------
                                                                      ---------
                                                                      ---------
                                                                      ---------
                                                                      ---------
                                                                      ---------
                                                                      ---------
                                                                      ---------
                                                                      ---------
                                                                    ###########
                                                                    ###########
                                                                  *  ==========
                                                                  ,,,==========
                                                                  ,,,==========
                                                                ,,,,,==========
                                             *     ,ooo,oo/////////////////////
                                      o     ///////////////////////////////////
                           o  o////////////////////////////////////////////////
~~~~~~~~~~~~,,~:~~/////////////////////////////////////////////////////////////
~~,,///////////////////////////////////////////////////////////////////////////

* find  . sand  , mud  : pebbles  o cobbles  O boulders  / bedrock  ~ sea
= grey shale  # blue limestone  - black clay  % greensand  

                     Beach class       Digging class
Storm  Beach before  Taken  Mean wear  Taken  Mean wear  Blows  Rock fell
    1             0      8       7.3%      1      20.0%     87        yes
    2             0      3       5.6%      2      20.0%    103        yes
    3             2      1      28.1%      0          -      3        yes
    4             0      7       8.1%      2      19.5%     11        yes
    5             4      9      10.4%      1      15.0%     22        yes
    6             1      5       9.8%      3      17.0%     33        yes
    7             0      9       5.0%      1      15.0%     11        yes
    8             0      4       4.9%      2      18.0%     11        yes
    9             0      3       8.7%      0          -      2        yes
   10             2     11       5.3%      0          -     32        yes
   11             0      7       4.2%      0          -      2        yes
   12             0      3       6.0%      0          -      8        yes
Total                   70       7.1%     12      18.0%    325   12 of 12

The life of one button ammonite:
  day 1: hidden in the cliff
  day 239: hidden on the beach
  day 283: showing on the beach
  day 291: hidden on the beach
  day 292: showing on the beach
  day 300: hidden on the beach
  day 300: showing on the beach
  day 300: collected

The beach class's best five:
  loaf urchin        from the greensand        1.9% worn
  button ammonite    from the black clay       1.9% worn
  button ammonite    from the black clay       2.0% worn
  loaf urchin        from the greensand        2.1% worn
  loaf urchin        from the greensand        2.1% worn
