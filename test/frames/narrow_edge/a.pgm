P2
# a frame
128 128
255
0 0 0 0 0 0 0 0 0 0 0 0 0 0 0 0 0 0 0 0 0 0 0 0 0 0 0 0 0 0 0 0 0 0 0 0 0 0 0 0 0 0 0 0 0 0 0 0 0 0 0 0 0 0 0 0 26 28 32 36 38 39 37 34 30 27 26 28 37 54 82 118 0 0 0 0 0 0 0 0 0 0 0 0 0 0 0 0 0 0 0 0 0 0 0 0 0 0 0 0 0 0 0 0 0 0 0 0 0 0 0 0 0 0 0 0 0 0 0 0 0 0 0 0 0 0 0 0
0 0 0 0 0 0 0 0 0 0 0 0 0 0 0 0 0 0 0 0 0 0 0 0 0 0 0 0 0 0 0 0 0 0 0 0 0 0 0 0 0 0 0 0 0 0 0 0 0 0 44 73 106 137 162 182 196 205 211 214 216 215 213 209 202 192 178 160 136 110 81 53 33 26 38 73 127 186 0 0 0 0 0 0 0 0 0 0 0 0 0 0 0 0 0 0 0 0 0 0 0 0 0 0 0 0 0 0 0 0 0 0 0 0 0 0 0 0 0 0 0 0 0 0 0 0 0 0
0 0 0 0 0 0 0 0 0 0 0 0 0 0 0 0 0 0 0 0 0 0 0 0 0 0 0 0 0 0 0 0 0 0 0 0 0 0 0 0 0 0 0 0 0 0 68 120 169 205 224 229 225 216 204 192 182 174 169 166 166 168 173 180 189 199 209 219 226 229 226 215 193 160 120 77 41 26 41 91 161 218 0 0 0 0 0 0 0 0 0 0 0 0 0 0 0 0 0 0 0 0 0 0 0 0 0 0 0 0 0 0 0 0 0 0 0 0 0 0 0 0 0 0 0 0 0 0
0 0 0 0 0 0 0 0 0 0 0 0 0 0 0 0 0 0 0 0 0 0 0 0 0 0 0 0 0 0 0 0 0 0 0 0 0 0 0 0 0 0 0 104 170 214 229 220 196 165 136 110 89 73 62 54 49 46 44 44 46 49 53 59 67 78 91 107 125 146 168 191 210 225 229 221 196 155 104 55 27 38 94 173 227 0 0 0 0 0 0 0 0 0 0 0 0 0 0 0 0 0 0 0 0 0 0 0 0 0 0 0 0 0 0 0 0 0 0 0 0 0 0 0 0 0 0 0
0 0 0 0 0 0 0 0 0 0 0 0 0 0 0 0 0 0 0 0 0 0 0 0 0 0 0 0 0 0 0 0 0 0 0 0 0 0 0 0 103 181 224 225 194 150 107 73 49 35 28 26 26 28 30 32 32 33 32 31 29 28 26 26 26 27 30 35 43 55 70 89 111 138 166 193 216 229 225 202 157 100 47 26 56 133 211 222 0 0 0 0 0 0 0 0 0 0 0 0 0 0 0 0 0 0 0 0 0 0 0 0 0 0 0 0 0 0 0 0 0 0 0 0 0 0 0 0
0 0 0 0 0 0 0 0 0 0 0 0 0 0 0 0 0 0 0 0 0 0 0 0 0 0 0 0 0 0 0 0 0 0 0 0 0 0 156 220 225 185 129 79 45 29 26 31 40 51 60 68 74 77 79 78 76 72 68 62 57 51 45 39 35 31 28 26 26 27 32 39 49 64 83 107 134 164 194 218 229 221 187 132 69 29 40 112 201 226 0 0 0 0 0 0 0 0 0 0 0 0 0 0 0 0 0 0 0 0 0 0 0 0 0 0 0 0 0 0 0 0 0 0 0 0 0 0
0 0 0 0 0 0 0 0 0 0 0 0 0 0 0 0 0 0 0 0 0 0 0 0 0 0 0 0 0 0 0 0 0 0 0 0 186 229 203 140 79 40 26 31 46 65 84 99 111 119 124 125 124 121 116 109 101 93 84 75 66 58 51 44 39 34 30 28 26 26 26 28 32 39 47 60 76 96 122 151 181 209 227 226 200 147 80 32 37 110 203 223 0 0 0 0 0 0 0 0 0 0 0 0 0 0 0 0 0 0 0 0 0 0 0 0 0 0 0 0 0 0 0 0 0 0 0 0
0 0 0 0 0 0 0 0 0 0 0 0 0 0 0 0 0 0 0 0 0 0 0 0 0 0 0 0 0 0 0 0 0 0 197 228 182 107 50 26 32 54 81 107 128 143 153 159 161 159 155 148 139 128 118 107 97 87 78 69 60 53 46 40 35 31 28 26 26 26 27 30 33 38 43 50 58 69 83 101 124 151 180 207 226 227 201 147 78 30 42 125 216 208 0 0 0 0 0 0 0 0 0 0 0 0 0 0 0 0 0 0 0 0 0 0 0 0 0 0 0 0 0 0 0 0 0 0
0 0 0 0 0 0 0 0 0 0 0 0 0 0 0 0 0 0 0 0 0 0 0 0 0 0 0 0 0 0 0 0 192 228 173 91 37 26 46 79 113 141 161 175 182 185 184 180 172 162 152 142 131 121 110 100 90 80 71 63 55 48 42 36 32 29 27 26 26 27 29 32 36 42 48 55 63 71 80 90 102 117 137 161 188 212 228 225 194 135 65 26 59 157 229 171 0 0 0 0 0 0 0 0 0 0 0 0 0 0 0 0 0 0 0 0 0 0 0 0 0 0 0 0 0 0 0 0
0 0 0 0 0 0 0 0 0 0 0 0 0 0 0 0 0 0 0 0 0 0 0 0 0 0 0 0 0 0 170 229 178 90 34 29 59 100 138 166 185 196 201 202 199 192 184 175 165 155 145 134 124 113 103 93 83 74 65 57 50 43 38 33 30 27 26 26 26 28 31 35 40 46 53 60 69 78 87 97 107 118 128 141 157 178 200 220 229 218 177 110 45 29 94 199 220 103 0 0 0 0 0 0 0 0 0 0 0 0 0 0 0 0 0 0 0 0 0 0 0 0 0 0 0 0 0 0
0 0 0 0 0 0 0 0 0 0 0 0 0 0 0 0 0 0 0 0 0 0 0 0 0 0 0 0 0 224 198 104 37 29 64 111 153 182 200 209 213 213 209 202 195 187 178 168 158 148 138 127 116 106 96 86 76 68 59 52 45 39 34 31 28 26 26 26 28 30 34 39 44 51 58 66 75 85 94 105 115 126 136 147 157 167 180 196 214 227 227 202 148 77 28 52 151 229 163 0 0 0 0 0 0 0 0 0 0 0 0 0 0 0 0 0 0 0 0 0 0 0 0 0 0 0 0 0
0 0 0 0 0 0 0 0 0 0 0 0 0 0 0 0 0 0 0 0 0 0 0 0 0 0 0 192 222 136 49 27 60 113 160 191 209 218 221 221 217 211 205 197 189 180 171 161 151 141 130 120 109 99 89 79 70 62 54 47 41 36 32 29 27 26 26 27 29 33 37 43 49 56 64 73 82 91 102 112 122 133 144 154 164 174 183 192 201 214 225 229 215 174 107 42 31 107 212 204 68 0 0 0 0 0 0 0 0 0 0 0 0 0 0 0 0 0 0 0 0 0 0 0 0 0 0 0
0 0 0 0 0 0 0 0 0 0 0 0 0 0 0 0 0 0 0 0 0 0 0 0 0 0 226 185 79 26 48 104 157 194 214 223 225 225 223 218 213 207 200 192 183 174 164 154 144 134 123 112 102 92 82 73 64 56 49 43 37 33 29 27 26 26 26 28 32 36 41 47 54 62 70 79 89 99 109 119 130 141 151 161 171 180 189 197 205 211 218 226 229 221 189 130 61 26 75 185 224 105 0 0 0 0 0 0 0 0 0 0 0 0 0 0 0 0 0 0 0 0 0 0 0 0 0 0
0 0 0 0 0 0 0 0 0 0 0 0 0 0 0 0 0 0 0 0 0 0 0 0 0 226 136 42 32 83 145 190 215 225 228 228 227 224 220 215 209 202 195 186 177 168 158 147 137 126 116 105 95 85 76 67 59 51 45 39 34 30 28 26 26 26 28 31 34 39 45 52 59 67 76 86 96 106 116 127 137 148 158 168 178 187 195 203 209 215 220 224 228 229 222 197 145 77 28 54 160 229 137 0 0 0 0 0 0 0 0 0 0 0 0 0 0 0 0 0 0 0 0 0 0 0 0 0
0 0 0 0 0 0 0 0 0 0 0 0 0 0 0 0 0 0 0 0 0 0 0 204 206 92 27 52 119 177 211 225 229 229 229 228 225 221 217 211 204 197 189 180 171 161 151 140 130 119 109 98 88 79 70 61 54 47 41 36 31 28 26 26 26 27 30 33 38 43 49 57 65 73 83 93 103 113 124 134 145 155 165 175 184 193 200 207 214 219 223 226 228 229 229 222 199 154 88 32 42 139 228 159 29 0 0 0 0 0 0 0 0 0 0 0 0 0 0 0 0 0 0 0 0 0 0 0
0 0 0 0 0 0 0 0 0 0 0 0 0 0 0 0 0 0 0 0 0 0 223 178 61 27 79 150 200 223 229 229 229 229 228 226 223 218 213 207 200 192 183 174 164 154 144 133 123 112 102 92 82 73 64 56 49 42 37 33 29 27 26 26 27 29 32 36 41 47 54 62 71 80 89 99 110 120 131 142 152 162 172 181 190 198 205 212 217 222 225 228 229 229 229 226 219 198 156 94 36 36 126 224 172 34 0 0 0 0 0 0 0 0 0 0 0 0 0 0 0 0 0 0 0 0 0 0
0 0 0 0 0 0 0 0 0 0 0 0 0 0 0 0 0 0 0 0 0 229 152 42 37 105 175 214 228 229 229 229 229 229 227 224 220 215 209 202 195 186 177 168 158 147 137 126 116 105 95 85 76 67 58 51 44 39 34 30 28 26 26 26 28 31 35 39 45 52 60 68 77 86 96 107 117 128 138 149 159 169 178 187 196 203 210 216 221 224 227 229 229 229 227 225 221 213 194 154 96 38 34 119 222 178 36 0 0 0 0 0 0 0 0 0 0 0 0 0 0 0 0 0 0 0 0 0
0 0 0 0 0 0 0 0 0 0 0 0 0 0 0 0 0 0 0 0 229 131 32 50 127 192 223 229 228 227 229 229 229 228 225 221 217 211 205 197 189 180 171 161 151 140 130 119 109 98 88 79 70 61 53 47 41 35 31 28 26 26 26 27 30 33 38 43 50 57 65 74 83 93 103 114 124 135 145 156 166 176 185 193 201 208 214 219 223 226 228 229 229 228 226 222 218 212 205 186 149 93 38 33 118 221 178 35 0 0 0 0 0 0 0 0 0 0 0 0 0 0 0 0 0 0 0 0
0 0 0 0 0 0 0 0 0 0 0 0 0 0 0 0 0 0 0 227 116 27 62 145 204 227 229 226 226 228 229 229 228 226 223 219 213 207 200 192 184 174 165 155 144 134 123 112 102 92 82 73 64 56 49 42 37 33 29 27 26 26 27 29 32 36 41 47 55 62 71 80 90 100 110 121 131 142 153 163 172 182 191 199 206 212 218 222 226 228 229 229 229 226 223 219 214 208 201 193 175 140 86 36 35 122 223 171 31 0 0 0 0 0 0 0 0 0 0 0 0 0 0 0 0 0 0 0
0 0 0 0 0 0 0 0 0 0 0 0 0 0 0 0 0 0 226 109 26 71 157 212 229 227 224 225 227 229 229 229 227 224 220 215 209 203 195 187 178 168 158 148 137 127 116 105 95 85 76 67 59 51 45 39 34 30 28 26 26 26 28 31 35 39 45 52 60 68 77 86 96 107 117 128 139 149 159 169 179 188 196 204 210 216 221 225 227 229 229 229 227 224 221 216 210 203 196 187 178 162 128 77 32 40 133 227 158 27 0 0 0 0 0 0 0 0 0 0 0 0 0 0 0 0 0 0
0 0 0 0 0 0 0 0 0 0 0 0 0 0 0 0 0 227 109 26 77 165 217 229 225 222 224 227 229 229 229 228 225 222 217 212 205 198 190 181 172 162 152 141 130 120 109 99 89 79 70 61 54 47 41 36 31 28 26 26 26 27 30 33 38 43 50 57 65 74 83 93 103 114 124 135 146 156 166 176 185 193 201 208 214 219 223 227 229 229 229 228 225 222 217 212 205 198 190 181 172 162 147 114 67 28 47 148 229 136 26 0 0 0 0 0 0 0 0 0 0 0 0 0 0 0 0 0
0 0 0 0 0 0 0 0 0 0 0 0 0 0 0 0 229 115 26 78 169 219 229 223 219 222 226 228 229 229 228 226 223 219 214 208 201 193 184 175 165 155 145 134 124 113 103 92 83 73 64 56 49 43 37 33 29 27 26 26 27 29 32 36 41 47 54 62 71 80 90 100 110 121 131 142 153 163 173 182 191 199 206 212 218 222 226 228 229 229 228 226 223 219 214 208 201 193 184 175 165 155 145 131 99 55 26 60 168 228 108 35 0 0 0 0 0 0 0 0 0 0 0 0 0 0 0 0
0 0 0 0 0 0 0 0 0 0 0 0 0 0 0 229 128 27 75 168 220 229 222 217 221 224 227 229 229 229 227 225 221 216 210 203 196 188 179 169 159 149 138 128 117 106 96 86 77 68 59 52 45 39 34 30 28 26 26 26 28 31 34 39 45 52 59 68 77 86 96 106 117 128 138 149 159 169 179 188 196 203 210 216 221 225 227 229 229 229 227 224 221 216 210 203 195 187 178 169 159 148 138 127 113 83 44 26 78 190 218 75 59 0 0 0 0 0 0 0 0 0 0 0 0 0 0 0
0 0 0 0 0 0 0 0 0 0 0 0 0 0 223 149 30 67 164 220 229 220 215 219 223 226 228 229 229 228 226 222 218 212 206 199 191 182 173 163 153 142 132 121 110 100 90 80 71 62 54 47 41 36 32 29 27 26 26 27 29 33 37 43 49 57 65 73 83 93 103 113 124 135 145 156 166 175 185 193 201 208 214 219 223 227 229 229 229 228 225 222 217 212 205 198 190 181 172 162 152 141 131 120 109 96 67 34 32 103 211 196 44 103 0 0 0 0 0 0 0 0 0 0 0 0 0 0
0 0 0 0 0 0 0 0 0 0 0 0 0 0 175 38 56 155 218 229 220 213 217 222 225 228 229 229 229 227 224 220 215 209 202 194 185 176 167 157 146 136 125 114 104 93 84 74 65 57 50 43 38 33 30 27 26 26 26 28 31 36 41 47 54 62 70 79 89 99 110 120 131 142 152 162 172 181 190 198 206 212 218 222 226 228 229 229 228 226 223 219 214 208 201 193 184 175 165 155 145 134 123 113 102 92 79 52 27 44 134 226 158 26 0 0 0 0 0 0 0 0 0 0 0 0 0 0
0 0 0 0 0 0 0 0 0 0 0 0 0 204 55 43 141 214 229 219 212 215 220 224 227 229 229 229 228 225 221 217 211 204 197 189 180 170 161 150 140 129 118 108 97 87 78 69 60 53 46 40 35 31 28 26 26 26 28 30 34 39 45 51 59 67 76 85 95 106 116 127 138 148 159 169 178 187 196 203 210 216 221 224 227 229 229 229 227 224 221 216 210 203 196 187 178 169 159 148 138 127 116 106 95 85 76 63 39 26 65 169 228 108 36 0 0 0 0 0 0 0 0 0 0 0 0 0
0 0 0 0 0 0 0 0 0 0 0 0 226 85 31 122 206 229 220 210 212 218 222 226 228 229 229 228 226 223 219 213 207 200 192 183 174 164 154 144 133 122 112 101 91 81 72 63 55 48 42 37 32 29 27 26 26 27 29 32 37 42 49 56 64 73 82 92 102 112 123 134 144 155 165 175 184 193 200 208 214 219 223 226 228 229 229 228 226 222 218 212 206 198 190 181 172 162 152 141 131 120 109 99 89 79 70 61 49 30 32 96 203 208 57 84 0 0 0 0 0 0 0 0 0 0 0 0
0 0 0 0 0 0 0 0 0 0 0 226 128 26 96 194 229 222 210 210 216 221 225 227 229 229 229 227 224 221 216 210 203 195 187 178 168 158 148 137 127 116 105 95 85 76 67 58 51 44 38 34 30 27 26 26 26 28 31 35 40 46 53 61 69 78 88 98 108 119 130 141 151 161 171 181 190 198 205 212 217 222 225 228 229 229 229 227 223 219 214 208 201 193 185 175 166 156 145 134 124 113 103 92 82 73 64 56 49 37 26 48 135 226 162 27 159 0 0 0 0 0 0 0 0 0 0 0
0 0 0 0 0 0 0 0 0 0 0 179 35 67 174 226 225 211 207 214 219 223 226 228 229 229 228 226 222 218 212 206 198 190 182 172 162 152 142 131 120 109 99 89 79 70 61 54 47 41 35 31 28 26 26 26 27 30 33 38 44 50 58 66 75 84 94 105 115 126 137 147 158 168 177 186 195 202 209 215 220 224 227 229 229 229 227 225 221 216 210 204 196 188 179 169 159 149 138 127 117 106 96 86 76 67 59 51 45 39 29 29 77 178 226 99 43 0 0 0 0 0 0 0 0 0 0 0
0 0 0 0 0 0 0 0 0 0 221 68 40 146 219 228 213 206 211 217 221 225 228 229 229 229 227 224 220 215 209 202 194 185 176 166 156 146 135 124 114 103 93 83 74 65 57 49 43 37 33 29 27 26 26 27 29 32 36 41 48 55 63 71 81 90 101 111 122 133 143 154 164 174 183 192 200 207 213 219 223 226 228 229 229 228 226 222 218 213 206 199 191 182 173 163 153 142 131 121 110 99 89 80 70 62 54 47 41 36 31 26 43 117 215 192 41 113 0 0 0 0 0 0 0 0 0 0
0 0 0 0 0 0 0 0 0 224 125 26 109 204 229 217 205 208 214 220 224 227 229 229 229 228 225 221 217 211 205 197 189 180 170 160 150 139 129 118 107 97 87 77 68 60 52 45 39 35 31 28 26 26 26 28 31 34 39 45 52 60 68 77 87 97 107 118 128 139 150 160 170 180 189 197 204 211 217 221 225 228 229 229 229 227 224 220 215 209 202 194 185 176 166 156 146 135 124 114 103 93 83 74 65 57 49 43 37 33 29 26 30 71 165 229 127 29 202 0 0 0 0 0 0 0 0 0
0 0 0 0 0 0 0 0 0 192 38 68 179 228 222 207 206 212 218 222 226 228 229 229 228 226 223 219 214 207 200 192 184 174 165 154 144 133 122 112 101 91 81 72 63 55 48 42 36 32 29 27 26 26 27 29 33 37 43 49 56 65 73 83 93 103 114 124 135 146 156 166 176 185 194 202 208 215 220 224 227 229 229 229 228 225 221 217 211 204 197 189 180 170 160 150 139 128 118 107 97 87 77 68 59 52 45 39 34 30 28 26 26 45 112 208 205 54 89 0 0 0 0 0 0 0 0 0
0 0 0 0 0 0 0 0 229 89 34 139 219 227 210 203 209 215 220 224 227 229 229 229 227 225 221 216 210 203 196 187 178 169 159 148 137 126 116 105 95 85 76 67 58 51 44 38 34 30 27 26 26 26 28 31 35 40 46 53 61 70 79 89 99 109 120 131 142 152 162 172 182 191 199 206 212 218 222 226 228 229 229 228 226 223 219 213 207 200 192 183 174 164 154 143 132 122 111 100 90 80 71 62 55 47 41 36 32 29 27 26 26 34 74 162 229 138 26 190 0 0 0 0 0 0 0 0
0 0 0 0 0 0 0 0 168 28 90 196 229 217 203 206 213 218 223 226 228 229 229 228 226 223 218 213 206 199 191 182 172 162 150 139 128 116 106 95 86 77 68 61 53 47 41 35 31 28 26 26 26 27 30 34 38 44 51 58 66 75 85 95 105 116 127 137 148 158 168 178 187 196 203 210 216 221 225 227 229 229 229 227 224 220 215 209 203 195 186 177 168 157 147 136 126 115 104 94 84 74 66 57 50 43 38 33 30 27 26 26 26 30 52 117 209 206 57 85 0 0 0 0 0 0 0 0
0 0 0 0 0 0 0 227 72 43 157 224 224 207 203 210 216 221 225 227 229 229 229 227 224 220 215 209 202 194 185 175 163 151 139 126 115 103 93 83 74 66 59 53 47 42 37 33 29 27 26 26 27 29 32 36 42 48 55 63 72 81 91 101 112 122 133 144 154 165 174 184 192 200 207 214 219 223 226 228 229 229 228 226 222 217 212 205 198 190 181 171 161 151 140 130 119 108 98 88 78 69 60 53 46 40 35 31 28 26 26 26 28 30 42 84 170 229 134 27 194 0 0 0 0 0 0 0
0 0 0 0 0 0 0 159 26 101 204 229 214 202 207 214 219 223 226 228 229 229 228 226 222 217 212 205 197 188 176 164 151 138 124 111 99 88 78 69 62 55 49 44 40 36 33 30 28 26 26 26 28 30 34 39 45 52 60 68 77 87 97 107 118 129 139 150 160 170 180 189 197 205 211 217 222 225 228 229 229 229 227 223 219 214 208 201 193 184 175 165 155 144 134 123 112 102 91 82 72 63 55 48 42 36 32 29 27 26 26 27 29 33 39 65 131 216 198 49 97 0 0 0 0 0 0 0
0 0 0 0 0 0 227 70 45 162 226 222 205 204 211 217 221 225 228 229 229 229 227 224 220 214 208 200 190 178 165 151 136 122 108 95 83 72 63 56 49 44 40 36 33 31 29 27 26 26 26 27 29 33 37 43 49 56 64 73 83 93 103 114 124 135 146 156 167 176 185 194 202 209 215 220 224 227 229 229 229 228 225 221 216 210 204 196 188 179 169 159 149 138 127 116 106 95 85 76 67 58 51 44 38 34 30 27 26 26 26 28 31 35 41 55 102 185 227 115 32 210 0 0 0 0 0 0
0 0 0 0 0 0 167 27 100 205 229 213 202 208 214 219 224 227 229 229 229 228 225 221 217 211 203 193 180 166 151 135 119 104 90 77 66 57 49 43 38 35 32 30 28 27 26 26 26 26 26 28 31 35 40 46 53 61 70 79 89 99 109 120 131 141 152 162 172 182 191 199 206 213 218 222 226 228 229 229 228 226 223 218 213 206 199 191 182 173 163 153 142 131 120 110 99 89 79 70 61 54 47 40 35 31 28 26 26 26 27 30 34 39 44 52 83 152 225 179 35 129 0 0 0 0 0 0
0 0 0 0 0 229 83 40 157 225 223 206 205 212 217 222 225 228 229 229 228 226 223 219 214 206 196 183 169 153 135 118 102 86 73 61 51 44 38 33 30 28 27 26 26 26 26 26 26 27 28 30 33 38 44 50 58 66 75 84 94 105 115 126 137 148 158 168 178 187 196 203 210 216 221 225 227 229 229 229 227 224 220 215 209 202 194 186 177 167 157 146 136 125 114 103 93 83 74 65 57 49 43 37 33 29 27 26 26 27 29 32 37 42 48 56 73 126 204 218 83 53 228 0 0 0 0 0
0 0 0 0 0 190 32 87 198 229 214 203 209 215 220 224 227 229 229 229 227 225 221 216 209 199 187 172 155 137 119 101 84 69 57 47 39 33 30 27 26 26 26 26 26 27 28 28 29 30 31 33 36 41 47 54 62 71 80 90 100 111 122 133 143 154 164 174 183 192 200 207 214 219 223 226 228 229 229 228 225 222 217 212 205 198 189 180 171 161 150 140 129 118 107 97 87 77 68 60 52 45 39 34 30 28 26 26 26 28 31 35 40 46 53 61 71 108 179 229 144 26 177 0 0 0 0 0
0 0 0 0 222 113 30 140 221 225 208 206 212 218 222 226 228 229 229 228 226 223 218 212 203 191 176 159 140 121 101 83 68 54 44 36 30 27 26 26 26 27 28 29 31 32 32 33 34 35 36 38 41 45 51 59 67 76 86 96 107 117 128 139 150 160 170 180 189 197 204 211 217 222 225 228 229 229 229 227 223 219 214 208 201 193 184 175 165 155 144 133 122 112 101 91 81 72 63 55 48 41 36 32 29 27 26 26 27 30 33 38 43 50 58 66 75 97 156 222 192 47 99 220 0 0 0 0
0 0 0 0 219 51 63 183 229 218 205 209 215 220 224 227 229 229 229 227 224 221 215 207 196 182 165 145 125 104 85 68 53 42 34 29 26 26 26 28 30 33 35 37 38 39 40 41 41 42 43 44 47 50 56 64 72 82 92 102 113 123 134 145 156 166 176 185 194 201 208 215 220 224 227 229 229 229 228 225 221 216 210 204 196 188 179 169 159 148 138 127 116 105 95 85 75 66 58 50 44 38 33 30 27 26 26 26 28 32 36 41 47 55 63 71 81 94 138 206 220 94 43 222 0 0 0 0
0 0 0 0 163 26 110 211 228 212 206 213 218 223 226 228 229 229 228 226 222 218 211 201 188 171 152 131 109 88 70 54 41 33 28 26 26 28 31 35 39 42 45 47 49 50 50 51 51 51 51 52 53 56 61 69 78 87 98 108 119 130 141 151 162 172 181 190 198 206 212 218 222 226 228 229 229 228 226 223 218 213 207 199 191 182 173 163 153 142 131 120 110 99 89 79 70 61 53 46 40 35 31 28 26 26 26 28 30 34 39 45 52 59 68 77 87 97 127 188 229 144 26 172 0 0 0 0
0 0 0 227 96 36 154 225 223 208 210 216 221 225 227 229 229 229 227 224 220 215 206 194 179 160 139 116 94 74 56 43 33 27 26 27 30 34 40 45 50 54 58 60 62 63 63 62 61 61 60 60 61 64 68 74 83 93 104 114 125 136 147 157 167 177 186 195 203 210 215 220 224 227 229 229 229 227 224 220 215 209 202 195 186 177 167 157 146 136 125 114 103 93 83 73 64 56 49 43 37 33 29 27 26 26 27 29 32 37 42 49 56 64 73 83 93 103 122 173 227 184 42 106 216 0 0 0
0 0 0 217 47 69 188 229 218 208 213 218 223 226 228 229 229 228 226 222 218 211 201 187 169 148 126 103 81 61 46 34 28 26 27 31 37 44 51 57 63 68 72 75 76 76 76 75 73 72 71 70 70 71 75 80 89 99 110 120 131 142 153 163 173 182 191 199 207 213 218 223 226 228 229 229 228 226 222 218 212 205 198 190 181 171 161 151 140 129 118 108 97 87 77 68 60 52 45 39 34 30 28 26 26 26 28 31 35 40 46 53 61 70 79 89 99 110 122 161 218 211 78 54 228 0 0 0
0 0 0 169 26 108 210 228 213 210 216 221 225 227 229 229 229 227 224 220 214 206 194 178 159 137 113 90 69 51 37 29 26 27 31 38 46 55 63 71 78 83 87 90 91 91 90 88 86 84 81 80 79 80 82 87 95 105 116 127 137 148 159 169 179 188 196 204 210 216 221 225 228 229 229 229 227 224 220 214 208 201 193 185 175 165 155 144 134 123 112 101 91 81 72 63 55 48 41 36 32 29 26 26 26 27 30 33 38 44 50 58 66 75 85 95 105 116 127 154 207 225 118 28 197 0 0 0
0 0 221 112 32 145 223 225 211 213 219 223 226 228 229 229 228 225 222 217 211 201 188 170 149 126 102 79 58 43 32 26 26 30 37 46 56 67 77 85 92 98 102 104 105 105 103 101 98 95 92 90 88 88 90 94 101 111 122 133 144 154 164 174 184 193 200 208 214 219 223 227 229 229 229 228 225 221 217 211 204 197 188 179 169 159 149 138 127 116 106 95 85 75 66 58 51 44 38 33 30 27 26 26 26 29 32 36 41 48 55 63 72 81 91 101 112 123 134 151 197 229 154 28 147 185 0 0
0 0 228 65 54 176 228 221 212 216 221 225 228 229 229 229 227 224 219 214 207 196 181 162 140 116 91 69 50 36 28 26 28 35 44 55 67 79 89 99 106 112 116 118 118 118 116 113 110 106 103 100 98 97 98 101 107 117 128 139 150 160 170 180 189 197 205 211 217 222 225 228 229 229 228 226 223 219 213 207 200 192 183 174 164 153 143 132 121 110 100 89 79 70 61 54 46 40 35 31 28 26 26 26 28 30 34 39 45 52 60 68 77 87 97 108 118 129 140 153 190 228 183 45 96 222 0 0
0 0 204 36 83 197 229 218 214 219 223 226 229 229 229 228 225 222 217 211 203 191 174 154 131 106 82 61 44 32 26 26 31 40 52 65 78 90 101 111 118 124 128 130 130 129 127 124 120 116 112 109 106 105 105 108 114 123 134 145 155 166 176 185 194 201 209 215 220 224 227 229 229 229 227 225 221 216 210 203 195 187 178 168 158 147 136 125 115 104 93 83 74 65 57 49 43 37 33 29 27 26 26 27 29 32 37 42 49 56 65 73 83 93 103 114 125 136 147 157 185 225 203 71 58 228 0 0
0 0 164 26 113 212 228 217 217 221 225 228 229 229 229 227 223 219 214 208 198 185 168 147 123 98 75 54 39 29 26 28 35 46 59 73 87 100 111 121 129 134 138 140 140 139 137 133 130 125 121 117 114 113 113 115 120 129 140 151 161 171 181 190 198 206 212 218 222 226 228 229 229 228 226 223 218 213 206 199 191 182 172 162 152 141 130 119 108 98 88 78 69 60 52 45 39 34 30 28 26 26 26 28 31 35 40 46 53 61 70 79 89 99 110 121 132 142 153 163 183 221 215 98 35 210 0 0
0 215 121 30 141 221 227 216 219 223 227 229 229 229 228 225 221 217 211 204 194 180 162 140 116 92 69 49 35 27 26 30 39 51 65 80 95 108 120 129 137 143 146 148 148 147 145 141 137 133 128 124 121 119 119 122 127 135 146 157 167 177 186 195 202 209 215 220 224 227 229 229 229 227 224 220 215 209 202 194 186 176 166 156 146 135 124 113 102 92 82 72 64 55 48 42 36 32 29 27 26 26 27 30 33 38 44 50 58 66 75 85 95 106 116 127 138 149 159 169 183 217 223 124 26 178 151 0
0 229 83 43 163 226 225 218 222 225 228 229 229 229 226 223 219 214 207 200 189 175 156 134 110 86 64 46 33 26 26 32 42 55 70 86 101 114 126 136 143 149 152 154 154 153 151 148 144 139 135 131 127 126 125 128 133 141 152 162 172 182 191 199 206 213 218 223 226 228 229 229 228 226 222 217 212 205 198 189 180 171 161 150 139 128 118 107 96 86 76 67 59 51 44 38 34 30 27 26 26 26 28 32 36 41 47 55 63 71 81 91 101 112 123 134 144 155 165 175 186 214 227 146 28 143 191 0
0 224 56 61 180 228 224 219 224 227 229 229 229 228 225 221 216 210 204 196 185 170 151 129 105 82 60 43 31 26 27 33 44 58 74 90 105 119 130 140 147 153 157 158 159 158 155 152 148 144 140 136 133 131 131 133 139 147 158 168 178 187 196 203 210 216 221 225 228 229 229 229 227 224 220 214 208 201 193 184 175 165 155 144 133 122 111 101 90 80 71 62 54 47 41 36 31 28 26 26 26 27 30 34 39 45 52 59 68 77 87 97 107 118 129 140 151 161 171 181 190 212 229 164 36 110 217 0
0 208 38 79 193 229 223 222 225 228 229 229 228 226 223 219 213 207 200 191 180 165 146 125 101 78 58 41 30 26 27 34 46 60 76 92 107 121 132 142 150 155 159 161 161 160 158 155 151 147 143 140 137 136 136 139 144 153 164 174 183 192 200 207 214 219 223 226 229 229 229 228 225 222 217 211 204 197 188 179 169 159 149 138 127 116 105 95 85 75 66 57 50 43 38 33 29 27 26 26 27 29 32 37 42 49 56 64 73 83 93 103 114 125 136 146 157 167 177 186 195 212 229 177 48 83 228 0
0 185 29 97 203 229 223 224 227 229 229 229 228 225 221 216 210 203 195 187 176 161 142 121 98 76 56 40 30 26 27 35 46 60 76 92 107 121 133 142 150 155 159 161 162 161 159 157 153 150 146 143 140 139 140 143 150 159 169 179 188 196 204 211 217 221 225 228 229 229 229 226 223 219 214 207 200 192 183 174 164 153 142 132 121 110 99 89 79 70 61 53 46 40 35 31 28 26 26 26 28 31 35 40 46 53 61 69 79 88 99 109 120 131 142 153 163 173 183 192 200 213 229 187 60 63 229 0
0 161 26 112 209 229 224 225 228 229 229 228 226 223 219 213 207 199 191 182 172 157 139 118 96 75 55 40 30 26 27 34 46 60 75 91 106 119 131 141 148 154 158 160 161 161 159 157 154 150 147 145 143 143 144 148 155 165 174 184 193 201 208 214 219 224 227 229 229 229 228 225 221 216 210 203 196 187 178 168 158 147 136 125 114 104 93 83 74 65 56 49 42 37 32 29 27 26 26 27 29 33 37 43 50 57 66 75 84 94 105 116 127 138 148 159 169 179 188 197 204 214 229 195 72 49 222 0
202 140 26 125 213 229 225 227 229 229 229 227 225 221 216 210 203 195 187 177 167 153 136 116 95 74 55 40 30 26 27 33 44 57 72 88 102 116 127 137 145 151 155 158 159 158 157 155 153 150 148 146 145 145 148 152 160 170 180 189 197 205 211 217 222 225 228 229 229 228 226 223 218 213 206 199 191 182 172 162 152 141 130 119 108 98 87 78 68 60 52 45 39 34 30 28 26 26 26 28 31 35 41 47 54 62 71 80 90 101 111 122 133 144 155 165 175 184 193 201 208 216 229 200 82 39 212 101
215 121 29 135 216 229 226 228 229 229 228 226 223 218 213 206 199 191 182 172 162 149 133 114 94 74 55 41 31 26 27 32 42 54 68 83 97 110 122 132 140 146 151 153 155 155 155 153 151 149 148 146 146 148 151 157 165 175 185 194 201 209 215 220 224 227 229 229 229 227 224 221 215 209 202 195 186 177 167 156 146 135 124 113 102 92 82 72 63 55 48 42 36 32 29 26 26 26 27 30 33 38 44 51 59 67 76 86 96 107 118 129 139 150 161 171 181 190 198 205 212 218 229 203 91 33 201 122
223 107 32 142 218 229 227 229 229 229 227 225 221 216 210 203 195 186 177 167 157 145 130 112 93 74 56 42 32 26 26 31 39 50 64 77 91 104 116 125 134 140 145 148 150 151 151 150 149 148 147 147 148 150 155 161 171 181 190 198 205 212 218 222 226 228 229 229 228 226 222 218 212 206 198 190 181 171 161 151 140 129 118 107 96 86 76 67 59 51 44 38 34 30 27 26 26 26 29 32 36 42 48 55 63 72 82 92 102 113 124 135 146 156 167 177 186 195 202 209 216 221 229 204 97 30 191 140
227 96 36 147 219 229 228 229 229 228 226 223 218 213 206 199 191 182 172 162 151 140 126 110 92 74 57 43 33 27 26 29 36 46 58 71 84 97 108 118 126 133 138 142 144 145 146 146 146 145 146 147 149 152 158 166 176 186 194 202 209 215 220 224 227 229 229 229 227 224 220 215 209 202 194 185 176 166 155 145 134 123 112 101 91 81 71 62 54 47 41 36 31 28 26 26 26 28 30 34 39 45 52 60 68 78 88 98 109 119 130 141 152 163 173 182 191 199 207 213 219 223 229 205 100 28 183 152
229 89 38 149 219 229 229 229 229 227 225 221 216 210 203 195 186 177 167 156 146 135 123 108 91 75 59 45 34 28 26 27 33 42 53 64 77 89 99 109 118 125 130 134 137 139 141 142 142 143 144 147 150 155 162 172 181 190 199 206 213 218 223 226 228 229 229 228 226 222 217 212 205 197 189 180 170 160 149 138 127 116 106 95 85 75 66 58 50 43 38 33 29 27 26 26 27 29 32 37 42 49 56 65 74 83 93 104 115 126 137 148 158 169 178 188 196 204 211 216 221 225 229 204 102 27 177 161
229 85 39 150 218 229 229 229 228 226 223 218 213 206 199 190 181 172 161 151 140 129 118 105 90 75 60 47 36 29 26 26 31 38 47 58 69 80 91 100 109 116 122 126 130 133 135 137 139 141 143 147 152 158 167 177 186 195 203 210 216 221 225 227 229 229 229 227 224 220 214 208 201 193 184 174 164 154 143 132 121 110 100 89 79 70 61 53 46 40 35 31 28 26 26 26 28 31 35 40 46 53 61 70 79 89 99 110 121 132 143 154 164 174 184 193 201 208 214 219 224 227 229 203 101 27 175 165
229 84 39 148 216 229 229 229 227 224 220 215 209 202 194 186 176 166 156 145 134 123 113 101 88 74 61 48 38 30 26 26 29 34 42 51 62 72 82 91 100 107 113 119 123 127 130 133 135 139 143 148 154 163 173 182 191 199 207 213 219 223 226 228 229 229 228 225 222 217 211 204 196 188 179 169 159 148 137 126 115 104 94 84 74 65 57 49 43 37 32 29 27 26 26 27 29 33 38 43 50 58 66 75 85 95 106 116 127 138 149 160 170 180 189 197 205 212 217 222 226 228 229 200 99 27 175 166
229 86 38 145 214 229 229 228 226 223 218 212 206 198 190 181 171 161 151 140 129 118 107 96 85 73 61 49 39 32 27 26 27 31 38 46 55 64 74 83 91 98 105 111 116 120 125 129 133 138 143 150 158 168 178 187 196 203 210 216 221 225 228 229 229 229 227 223 219 214 207 200 192 183 173 163 153 142 131 120 109 98 88 78 69 60 52 45 39 34 30 28 26 26 26 28 31 35 41 47 54 62 71 81 91 101 112 123 134 145 155 166 176 185 194 202 209 215 220 224 227 229 228 196 95 28 178 164
229 92 35 139 211 228 229 227 224 220 215 209 202 194 186 176 166 156 145 134 123 112 101 91 81 71 60 49 40 33 28 26 26 29 34 41 49 57 66 75 83 91 98 104 110 115 120 126 131 138 145 153 163 173 183 192 200 207 214 219 223 227 229 229 229 228 225 221 216 210 203 196 187 178 168 158 147 136 125 114 103 93 82 73 64 56 48 42 36 32 29 27 26 26 27 30 34 38 44 51 59 67 76 86 97 107 118 129 140 151 162 172 181 190 199 206 213 218 223 226 228 229 227 191 89 30 183 158
227 100 32 132 207 227 228 226 223 218 212 206 198 190 181 171 161 150 140 129 118 107 96 86 76 67 58 49 40 34 29 26 26 28 32 37 44 52 60 68 76 84 91 98 105 111 118 124 131 139 148 158 169 179 188 196 204 211 217 222 225 228 229 229 228 226 223 219 213 207 199 191 182 172 162 152 141 130 119 108 97 87 77 68 59 51 45 39 34 30 27 26 26 26 29 32 36 42 48 55 64 72 82 92 103 114 124 136 146 157 167 177 187 195 203 210 216 221 225 228 229 229 225 185 81 33 191 148
224 112 29 122 202 225 227 224 220 215 209 202 194 185 176 166 156 145 134 123 112 101 91 81 71 62 54 47 40 34 29 26 26 27 30 35 41 48 55 63 71 79 86 94 101 109 116 124 133 143 153 164 174 184 192 201 208 214 219 224 227 229 229 229 227 225 221 216 210 203 195 186 177 167 156 146 135 124 113 102 91 81 72 63 55 47 41 36 31 28 26 26 26 27 30 34 39 45 52 60 69 78 88 98 109 120 131 142 153 163 173 183 192 200 207 214 219 223 227 229 229 229 222 177 72 37 201 134
217 127 26 111 195 223 226 222 218 212 206 198 190 181 171 161 150 139 128 117 106 96 85 76 66 58 50 44 38 33 29 26 26 26 29 33 38 45 52 59 67 75 83 92 100 108 118 127 138 148 159 169 179 188 197 205 211 217 222 226 228 229 229 228 226 223 218 213 206 198 190 181 171 161 151 140 129 118 107 96 86 76 67 58 51 44 38 33 30 27 26 26 27 29 32 37 42 49 56 65 74 83 94 104 115 126 137 148 159 169 179 188 197 204 211 217 222 225 228 229 229 228 219 168 62 45 211 116
205 145 26 97 186 220 224 220 215 209 202 194 185 176 166 155 145 134 123 112 101 90 80 71 62 54 47 40 35 31 28 26 26 26 29 32 37 43 50 58 66 74 83 92 101 111 121 132 143 154 165 175 184 193 201 208 215 220 224 227 229 229 229 227 224 220 215 209 202 194 185 176 166 155 145 134 123 112 101 90 80 71 62 54 47 40 35 31 28 26 26 26 28 31 35 40 46 53 61 70 79 89 100 110 121 132 143 154 165 175 184 193 201 208 215 220 224 227 229 229 229 227 214 156 51 56 221 95
187 166 28 83 175 215 222 218 212 206 198 190 181 171 161 150 139 128 117 106 95 85 75 66 58 50 43 38 33 29 27 26 26 27 29 33 38 44 51 58 67 75 85 95 105 116 127 138 149 160 170 180 189 198 205 212 218 222 226 228 229 229 228 226 222 218 212 205 198 189 180 170 160 149 139 127 116 106 95 85 75 66 57 50 43 37 33 29 27 26 26 27 29 33 37 43 50 58 66 75 85 95 106 117 128 139 150 160 171 180 189 198 205 212 218 222 226 228 229 229 228 226 209 143 41 72 228 71
161 189 35 67 162 210 220 215 209 202 194 185 176 166 155 144 133 122 111 101 90 80 70 62 54 46 40 35 31 28 26 26 26 28 31 35 40 46 53 61 70 80 90 100 111 122 133 144 155 165 175 185 194 202 209 215 220 224 227 229 229 229 227 224 220 215 208 201 193 184 175 165 154 143 132 121 110 100 89 79 70 61 53 46 40 35 31 28 26 26 26 28 31 35 41 47 54 62 71 81 91 101 112 123 134 145 156 166 176 186 194 202 209 216 221 225 227 229 229 229 227 223 201 128 33 92 229 49
128 209 49 51 146 202 216 212 206 198 190 180 171 160 150 139 128 117 106 95 85 75 66 57 50 43 37 33 29 27 26 26 27 29 33 37 43 50 58 66 75 85 95 106 117 128 139 150 161 171 181 190 198 206 212 218 223 226 228 229 229 228 226 222 217 211 205 197 188 179 169 159 148 137 126 115 104 94 84 74 65 56 49 42 37 32 29 27 26 26 27 30 33 38 44 51 59 67 76 86 97 107 118 129 140 151 162 172 182 191 199 207 213 219 223 226 228 229 229 228 225 220 192 110 27 118 223 32
0 225 70 38 127 192 212 209 202 194 185 175 165 155 144 133 122 111 100 90 80 70 61 53 46 40 35 31 28 26 26 26 28 31 35 40 47 54 62 71 80 90 101 112 123 134 145 156 166 176 186 194 202 209 215 221 225 227 229 229 229 227 224 219 214 208 200 192 183 174 164 153 142 131 120 109 98 88 78 69 60 52 45 39 34 30 27 26 26 26 28 32 36 41 48 55 63 72 82 92 103 114 125 136 147 157 168 178 187 196 204 210 216 221 225 228 229 229 229 226 223 216 180 91 26 148 205 0
0 229 99 28 106 179 207 205 198 189 180 170 160 149 139 127 116 105 95 84 75 66 57 50 43 37 33 29 27 26 26 27 29 33 38 44 50 58 67 76 86 96 107 118 129 140 151 161 172 181 190 199 206 213 218 223 226 228 229 229 228 225 222 217 211 204 196 188 178 168 158 147 136 125 114 103 93 82 73 64 55 48 42 36 32 28 26 26 26 27 30 34 39 45 52 60 68 78 88 98 109 120 131 142 153 163 174 183 192 200 208 214 219 224 227 229 229 229 227 225 221 210 165 72 32 179 175 0
0 218 135 26 84 163 199 202 194 185 175 165 155 144 133 122 111 100 89 79 70 61 53 46 40 35 31 28 26 26 26 28 31 35 41 47 54 62 71 81 91 102 112 124 135 146 156 167 177 186 195 203 210 216 221 225 228 229 229 229 227 223 219 214 207 200 192 183 173 163 152 141 130 119 108 97 87 77 68 59 51 44 38 34 30 27 26 26 27 29 32 37 42 49 56 65 74 83 94 104 115 126 137 148 159 169 179 188 197 205 211 217 222 226 228 229 229 228 226 222 218 203 148 53 47 207 134 0
0 188 174 34 61 144 189 198 189 180 170 160 149 138 127 116 105 94 84 74 65 57 49 43 37 32 29 27 26 26 27 30 33 38 44 51 58 67 76 86 97 107 118 129 140 151 162 172 182 191 199 207 213 219 223 226 229 229 229 228 225 221 216 210 203 195 187 177 167 157 146 135 124 113 102 91 81 72 63 55 47 41 36 31 28 26 26 26 28 31 35 40 46 53 61 70 79 89 100 111 122 133 144 155 165 175 185 193 202 209 215 220 224 227 229 229 229 227 224 220 215 193 127 37 73 226 87 0
0 141 208 54 41 121 177 192 185 175 165 155 144 133 121 110 100 89 79 70 61 53 46 40 34 30 28 26 26 26 28 31 36 41 47 55 63 72 81 92 102 113 124 135 146 157 168 178 187 196 203 210 216 221 225 228 229 229 228 226 223 219 213 206 199 191 182 172 162 151 140 129 118 107 96 86 76 67 58 50 44 38 33 29 27 26 26 27 29 33 37 43 50 57 66 75 85 95 106 117 128 139 150 161 171 181 190 198 206 212 218 223 226 228 229 229 228 225 222 217 210 180 103 27 109 228 46 0
0 85 228 89 28 96 161 185 180 170 160 149 138 127 116 105 94 84 74 65 57 49 42 37 32 29 27 26 26 27 30 33 38 44 51 59 68 77 87 97 108 119 130 141 152 163 173 183 192 200 207 214 219 223 227 229 229 229 227 225 221 216 210 202 195 186 176 166 156 145 134 123 112 101 90 80 71 62 54 46 40 35 31 28 26 26 26 28 31 35 40 47 54 62 71 81 91 101 112 123 134 145 156 167 177 186 195 203 210 216 221 225 228 229 229 229 227 223 219 214 204 163 78 27 152 207 26 0
0 0 223 135 27 69 140 175 175 165 154 143 132 121 110 99 89 79 69 61 53 45 39 34 30 28 26 26 26 28 32 36 41 48 55 63 72 82 92 103 114 125 136 147 158 168 178 188 196 204 211 217 222 225 228 229 229 228 226 223 218 212 206 198 190 181 171 161 150 139 128 117 106 95 85 75 66 57 50 43 37 33 29 27 26 26 27 30 33 38 44 51 58 67 76 86 97 107 118 130 141 152 162 172 182 191 200 207 213 219 223 227 229 229 229 228 225 221 216 210 195 142 54 42 194 162 0 0
0 0 185 184 42 45 116 162 170 159 149 138 127 115 105 94 84 74 65 56 49 42 37 32 29 27 26 26 27 30 34 39 45 52 59 68 77 87 98 109 120 131 142 153 164 174 183 192 201 208 214 220 224 227 229 229 229 227 224 220 215 209 202 194 185 175 165 155 144 133 122 111 100 89 79 70 61 53 46 39 34 30 28 26 26 26 28 31 36 41 48 55 63 72 82 92 103 114 125 136 147 158 168 178 187 196 204 211 217 222 225 228 229 229 228 226 223 218 212 206 183 117 34 73 224 101 0 0
0 0 123 220 76 29 88 144 163 154 143 132 121 110 99 88 78 69 60 52 45 39 34 30 27 26 26 26 28 32 36 42 48 56 64 73 83 93 104 115 126 137 148 159 169 179 188 197 205 211 217 222 226 228 229 229 228 226 222 218 212 205 197 189 180 170 159 149 138 127 115 104 94 83 74 65 56 49 42 36 32 29 27 26 26 27 30 34 39 45 52 60 68 78 88 98 109 120 131 142 153 164 174 184 193 201 208 214 220 224 227 229 229 229 227 224 220 215 209 200 166 89 26 119 227 46 0 0
0 0 57 228 128 27 61 122 152 148 137 126 115 104 93 83 73 64 56 48 42 36 32 29 26 26 26 27 30 34 39 45 52 60 69 78 88 99 109 121 132 143 154 164 174 184 193 201 208 215 220 224 227 229 229 229 227 224 220 215 208 201 193 184 174 164 153 143 131 120 109 98 88 78 68 60 52 45 39 34 30 27 26 26 26 29 32 36 42 49 56 64 74 83 94 104 115 126 138 149 159 170 180 189 197 205 212 218 222 226 228 229 229 228 226 222 217 211 204 191 144 60 34 171 194 26 0 0
0 0 0 192 184 47 37 96 137 143 132 121 109 99 88 78 69 60 52 45 39 34 30 27 26 26 26 29 32 36 42 49 56 64 74 83 94 104 115 127 138 149 159 170 180 189 198 205 212 218 222 226 228 229 229 228 226 222 217 211 204 197 188 179 169 158 147 136 125 114 103 93 82 73 63 55 48 41 36 32 28 26 26 26 28 30 34 39 46 53 61 70 79 89 100 111 122 133 144 155 165 176 185 194 202 209 215 220 225 227 229 229 229 227 224 219 214 207 200 178 116 36 63 215 129 0 0 0
0 0 0 121 224 90 26 68 118 135 126 115 104 93 83 73 64 56 48 42 36 32 28 26 26 26 27 30 34 39 45 52 60 69 79 89 99 110 121 133 144 155 165 175 185 194 202 209 215 220 224 227 229 229 229 227 224 219 214 208 200 192 183 173 163 152 141 130 119 108 97 87 77 67 59 51 44 38 33 30 27 26 26 27 29 33 37 43 50 57 66 75 85 95 106 117 128 139 150 161 171 181 190 199 206 213 218 223 226 228 229 229 228 225 221 216 210 203 194 159 85 26 114 229 58 0 0 0
0 0 0 49 222 150 35 42 93 123 120 109 98 88 78 68 59 52 45 39 34 30 27 26 26 27 29 32 37 42 49 57 65 74 84 94 105 116 127 139 150 160 171 181 190 198 206 212 218 223 226 228 229 229 228 225 221 217 211 204 196 187 178 168 157 146 135 124 113 102 91 81 71 62 54 47 41 35 31 28 26 26 26 28 31 35 40 47 54 62 71 81 91 101 112 124 135 146 157 167 177 187 195 203 210 216 221 225 228 229 229 228 226 223 218 213 206 199 184 134 54 36 174 195 26 0 0 0
0 0 0 0 168 207 71 27 66 106 114 103 93 82 73 64 55 48 41 36 31 28 26 26 26 28 30 34 40 46 53 61 70 79 90 100 111 122 133 145 155 166 176 186 194 202 210 216 221 225 228 229 229 229 227 223 219 213 207 199 191 182 172 162 151 140 129 118 107 96 85 76 66 58 50 43 37 33 29 27 26 26 27 29 33 38 44 51 58 67 76 86 97 108 119 130 141 152 163 173 183 192 200 207 214 219 224 227 229 229 229 227 224 220 215 209 202 194 167 102 31 74 221 120 0 0 0 0
0 0 0 0 83 229 131 32 41 83 105 98 87 77 68 59 51 44 38 33 30 27 26 26 27 29 32 37 43 50 57 66 75 85 95 106 117 128 139 150 161 172 181 191 199 206 213 219 223 226 229 229 229 228 225 221 216 210 203 195 186 176 166 156 145 134 123 111 101 90 80 70 61 53 46 40 35 31 28 26 26 26 28 31 36 41 48 55 63 72 82 92 103 114 125 136 148 158 169 179 188 197 205 211 217 222 226 228 229 229 228 226 222 217 212 205 197 185 144 68 27 136 224 45 0 0 0 0
0 0 0 0 27 192 196 66 26 58 89 92 82 72 63 55 47 41 36 31 28 26 26 26 28 31 35 40 46 54 62 71 80 90 101 112 123 134 145 156 167 177 186 195 203 210 216 221 225 228 229 229 228 226 223 218 213 206 198 190 181 171 160 150 139 128 116 105 95 84 74 65 57 49 42 37 32 29 27 26 26 27 30 34 39 45 52 60 69 78 88 99 110 121 132 143 154 165 175 184 193 201 209 215 220 224 227 229 229 229 227 224 219 214 208 200 192 171 113 38 53 200 167 31 0 0 0 0
0 0 0 0 0 104 229 127 33 36 69 85 77 67 59 51 44 38 33 29 27 26 26 27 29 33 37 43 50 58 66 76 86 96 107 118 129 140 151 162 172 182 191 200 207 214 219 223 227 229 229 229 227 225 220 215 209 202 194 185 175 165 154 144 132 121 110 99 89 78 69 60 52 45 39 34 30 27 26 26 26 29 32 37 42 49 56 65 74 84 94 105 116 127 138 149 160 171 180 190 198 206 213 218 223 226 228 229 229 228 225 221 216 210 203 195 185 148 76 26 112 229 77 0 0 0 0 0
0 0 0 0 0 31 198 195 71 26 47 71 72 63 54 47 41 35 31 28 26 26 26 28 31 35 40 47 54 62 71 81 91 102 113 124 135 146 157 168 178 187 196 204 211 217 222 225 228 229 229 228 226 222 218 212 205 197 189 180 170 159 148 137 126 115 104 93 83 73 64 55 48 41 36 32 28 26 26 26 28 30 34 40 46 53 61 70 80 90 100 111 123 134 145 156 166 176 186 195 203 210 216 221 225 228 229 229 229 226 223 218 213 206 199 190 170 116 42 44 184 192 26 0 0 0 0 0
0 0 0 0 0 0 107 229 137 40 29 53 65 58 50 43 38 33 29 27 26 26 27 29 33 38 44 51 59 67 77 87 97 108 119 130 141 152 163 173 183 192 200 208 214 220 224 227 229 229 229 227 224 220 215 208 201 193 184 174 164 153 142 131 120 109 98 87 77 68 59 51 44 38 33 30 27 26 26 27 29 33 37 43 50 58 66 76 85 96 107 118 129 140 151 162 172 182 191 200 207 214 219 223 227 229 229 229 227 224 220 215 209 202 194 183 147 78 26 101 228 98 0 0 0 0 0 0
0 0 0 0 0 0 30 191 205 87 28 35 53 54 47 40 35 31 28 26 26 26 28 31 36 41 47 55 63 72 82 92 103 114 125 136 148 158 169 179 188 197 205 212 217 222 226 228 229 229 228 226 222 217 211 204 196 188 178 168 158 147 136 125 113 102 92 81 72 63 54 47 41 35 31 28 26 26 26 28 31 35 41 47 54 63 72 81 92 102 113 124 136 147 158 168 178 188 196 204 211 217 222 226 228 229 229 228 226 222 217 212 205 197 188 168 114 42 43 179 200 28 0 0 0 0 0 0
0 0 0 0 0 0 0 92 228 160 55 26 38 48 43 37 33 29 27 26 26 27 30 33 38 44 51 59 68 77 88 98 109 120 131 143 154 164 175 184 193 201 209 215 220 224 227 229 229 229 227 224 219 214 207 200 192 182 173 162 152 141 129 118 107 96 86 76 66 58 50 43 37 33 29 27 26 26 27 30 33 38 44 51 59 68 77 87 98 109 120 131 142 153 164 174 184 193 201 208 215 220 224 227 229 229 229 227 224 219 214 208 200 192 180 142 73 26 104 228 103 0 0 0 0 0 0 0
0 0 0 0 0 0 0 26 168 221 116 38 27 37 40 35 31 28 26 26 26 28 32 36 41 48 56 64 73 83 93 104 115 126 138 149 160 170 180 189 198 206 212 218 223 226 228 229 229 228 225 221 216 210 203 195 187 177 167 156 145 134 123 112 101 90 80 70 61 53 46 40 35 30 28 26 26 26 28 32 36 42 48 56 64 73 83 93 104 115 126 138 149 160 170 180 189 198 206 212 218 223 226 228 229 229 228 225 221 216 210 203 195 186 162 106 37 49 186 196 27 0 0 0 0 0 0 0
0 0 0 0 0 0 0 0 62 216 191 84 31 27 34 32 29 27 26 26 27 30 34 39 45 52 60 69 78 89 99 110 121 133 144 155 165 176 185 194 202 209 216 221 225 228 229 229 229 226 223 219 213 206 199 190 181 171 161 150 139 128 117 105 95 84 74 65 57 49 42 37 32 29 26 26 26 27 30 34 39 45 52 60 69 79 89 100 111 122 133 144 155 166 176 186 195 203 210 216 221 225 228 229 229 229 226 223 218 213 206 198 190 175 133 63 27 119 229 90 0 0 0 0 0 0 0 0
0 0 0 0 0 0 0 0 31 125 229 158 64 28 27 30 27 26 26 26 29 32 36 42 49 56 65 74 84 94 105 116 128 139 150 161 171 181 190 199 206 213 219 223 226 229 229 229 228 225 221 216 209 202 194 185 176 165 155 144 133 121 110 99 88 78 69 60 52 45 39 34 30 27 26 26 27 29 32 37 43 49 57 66 75 85 95 106 117 129 140 151 162 172 182 191 200 207 214 219 223 227 229 229 229 227 224 220 215 209 202 193 183 153 91 30 64 203 177 26 0 0 0 0 0 0 0 0
0 0 0 0 0 0 0 0 0 32 179 221 130 52 27 26 26 26 26 27 30 34 39 46 53 61 70 80 90 100 111 123 134 145 156 167 177 186 195 203 210 216 221 225 228 229 229 228 226 223 218 212 205 198 189 180 170 159 148 137 126 115 104 93 83 73 64 55 48 41 36 31 28 26 26 26 28 31 35 40 47 54 62 71 81 91 102 113 124 135 147 157 168 178 188 196 204 211 217 222 226 228 229 229 228 226 222 217 211 204 197 188 167 117 48 34 148 225 62 0 0 0 0 0 0 0 0 0
0 0 0 0 0 0 0 0 0 70 67 212 204 109 46 27 26 26 27 29 32 37 43 50 57 66 75 85 96 107 118 129 140 151 162 172 182 191 200 207 214 219 224 227 229 229 229 227 224 220 215 208 201 193 184 174 164 153 142 131 119 108 97 87 77 67 59 51 44 38 33 29 27 26 26 27 29 33 38 44 51 59 67 77 87 97 108 120 131 142 153 164 174 184 193 201 208 215 220 224 227 229 229 229 227 224 219 214 207 200 191 177 137 70 26 95 223 138 36 0 0 0 0 0 0 0 0 0
0 0 0 0 0 0 0 0 0 0 32 111 227 186 96 44 28 26 28 31 35 40 46 54 62 71 81 91 102 113 124 135 146 157 168 178 188 196 204 211 217 222 226 228 229 229 228 226 222 217 211 204 196 188 178 168 158 147 135 124 113 102 91 81 71 62 54 47 40 35 31 28 26 26 26 28 31 36 41 48 55 64 73 83 93 104 115 126 138 149 160 170 180 189 198 206 212 218 223 226 228 229 229 228 225 221 216 210 203 195 184 153 93 32 56 189 200 32 0 0 0 0 0 0 0 0 0 0
0 0 0 0 0 0 0 0 0 0 0 26 150 229 172 89 45 31 29 33 38 43 50 58 67 76 86 97 108 119 130 142 153 163 174 184 193 201 208 215 220 224 227 229 229 229 227 224 219 214 207 200 191 182 172 162 151 140 129 118 106 96 85 75 66 57 49 43 37 32 29 27 26 26 27 30 34 39 45 52 60 69 79 89 100 111 122 133 144 155 166 176 186 195 203 210 216 221 225 228 229 229 228 226 223 218 212 206 198 189 165 113 46 34 144 228 79 0 0 0 0 0 0 0 0 0 0 0
0 0 0 0 0 0 0 0 0 0 0 99 40 177 227 162 88 48 35 35 41 47 55 63 72 82 92 103 114 125 137 148 159 169 179 189 197 205 212 218 223 226 228 229 229 228 225 221 216 210 203 195 186 177 166 156 145 134 122 111 100 89 79 69 61 52 45 39 34 30 27 26 26 27 29 32 37 43 49 57 66 75 85 95 106 117 129 140 151 162 172 182 191 200 207 214 219 224 227 229 229 229 227 224 220 215 208 201 193 174 129 62 26 103 224 139 32 0 0 0 0 0 0 0 0 0 0 0
0 0 0 0 0 0 0 0 0 0 0 0 63 59 195 224 158 90 54 42 44 51 59 68 78 88 98 109 121 132 143 154 165 175 185 194 202 209 216 221 225 228 229 229 229 226 223 219 213 206 199 190 181 171 160 149 138 127 116 104 94 83 73 64 56 48 41 36 32 28 26 26 26 28 31 35 40 46 54 62 71 81 91 102 113 124 136 147 158 168 178 188 197 205 211 217 222 226 228 229 229 228 225 222 217 211 204 196 181 142 78 27 71 203 188 29 0 0 0 0 0 0 0 0 0 0 0 0
0 0 0 0 0 0 0 0 0 0 0 0 0 41 78 205 221 158 96 62 51 56 64 73 83 94 105 116 127 138 150 160 171 181 190 199 206 213 219 223 226 229 229 229 227 225 221 215 209 202 194 185 175 165 154 143 132 120 109 98 87 77 68 59 51 44 38 33 29 27 26 26 27 29 33 38 44 51 59 67 77 87 98 109 120 131 142 154 164 175 184 193 202 209 215 220 225 227 229 229 229 227 223 219 213 207 199 186 152 92 32 50 174 217 56 0 0 0 0 0 0 0 0 0 0 0 0 0
0 0 0 0 0 0 0 0 0 0 0 0 0 0 31 91 209 221 163 105 73 63 69 79 89 100 111 122 134 145 156 167 177 186 195 203 210 216 221 225 228 229 229 228 226 222 218 212 205 197 188 179 169 158 147 136 125 113 102 92 81 71 62 54 47 40 35 31 28 26 26 26 28 31 36 41 48 56 64 73 83 94 104 116 127 138 149 160 171 181 190 199 206 213 219 223 226 229 229 229 227 225 221 215 209 202 191 160 103 40 37 147 229 94 0 0 0 0 0 0 0 0 0 0 0 0 0 0
0 0 0 0 0 0 0 0 0 0 0 0 0 0 162 27 99 210 223 171 118 87 77 85 95 106 117 129 140 151 162 173 182 192 200 208 214 219 224 227 229 229 229 227 224 220 214 208 200 192 183 173 163 152 141 129 118 107 96 85 75 66 57 49 43 37 32 29 27 26 26 27 30 34 39 45 52 61 70 79 89 100 111 123 134 145 156 167 177 187 195 203 211 217 222 225 228 229 229 228 226 222 217 212 205 194 166 113 47 31 124 228 130 32 0 0 0 0 0 0 0 0 0 0 0 0 0 0
0 0 0 0 0 0 0 0 0 0 0 0 0 0 0 148 26 100 207 226 182 133 103 94 102 113 124 135 147 158 168 178 188 197 205 211 217 222 226 228 229 229 228 225 222 217 211 204 195 187 177 167 156 145 134 123 111 100 89 79 70 61 52 45 39 34 30 27 26 26 27 29 32 37 43 50 57 66 75 85 96 107 118 130 141 152 163 173 183 192 201 208 214 220 224 227 229 229 229 227 224 219 214 207 198 171 119 53 27 106 222 159 26 0 0 0 0 0 0 0 0 0 0 0 0 0 0 0
0 0 0 0 0 0 0 0 0 0 0 0 0 0 0 0 143 26 94 201 228 195 151 122 112 119 131 142 153 164 174 184 193 201 209 215 220 224 227 229 229 229 227 223 219 213 206 199 190 181 171 160 150 138 127 116 105 94 83 73 64 56 48 41 36 31 28 26 26 26 28 31 35 40 47 54 63 72 82 92 103 114 125 137 148 159 169 179 189 198 205 212 218 223 226 228 229 229 228 225 221 216 210 200 174 123 57 26 95 215 179 29 0 0 0 0 0 0 0 0 0 0 0 0 0 0 0 0
0 0 0 0 0 0 0 0 0 0 0 0 0 0 0 0 0 145 27 83 189 229 209 170 142 131 137 149 159 170 180 189 198 206 213 218 223 226 229 229 229 228 225 221 216 209 202 194 185 175 165 154 143 132 120 109 98 87 77 68 59 51 44 38 33 29 27 26 26 27 30 33 38 44 51 59 68 78 88 99 110 121 132 144 155 165 176 185 194 203 210 216 221 225 228 229 229 228 226 223 218 212 202 175 125 59 26 89 209 191 37 0 0 0 0 0 0 0 0 0 0 0 0 0 0 0 0 0
0 0 0 0 0 0 0 0 0 0 0 0 0 0 0 0 0 0 155 31 68 172 226 220 190 163 151 155 166 176 186 195 203 210 216 221 225 228 229 229 228 226 222 218 212 205 197 188 179 169 158 147 136 125 113 102 91 81 71 62 54 46 40 35 31 28 26 26 26 28 32 36 42 49 56 65 74 84 95 106 117 128 139 151 162 172 182 191 200 207 214 219 224 227 229 229 229 227 224 220 214 203 175 124 58 26 87 207 196 43 0 0 0 0 0 0 0 0 0 0 0 0 0 0 0 0 0 0
0 0 0 0 0 0 0 0 0 0 0 0 0 0 0 0 0 0 0 172 41 50 147 216 228 208 185 172 172 182 191 200 207 214 219 224 227 229 229 229 227 224 220 214 208 200 192 183 173 162 152 140 129 118 106 95 85 75 65 57 49 42 37 32 29 26 26 26 27 30 34 40 46 53 62 71 80 91 102 113 124 135 147 158 168 178 188 197 205 212 217 222 226 228 229 229 228 225 221 216 203 173 120 55 26 91 208 197 45 0 0 0 0 0 0 0 0 0 0 0 0 0 0 0 0 0 0 0
0 0 0 0 0 0 0 0 0 0 0 0 0 0 0 0 0 0 0 0 193 59 34 116 197 228 223 205 192 189 196 204 211 217 222 226 228 229 229 228 225 222 217 210 203 195 186 177 166 156 145 133 122 111 100 89 79 69 60 52 45 39 34 30 27 26 26 27 29 33 38 43 50 58 67 77 87 97 109 120 131 143 154 164 175 185 194 202 209 215 221 225 228 229 229 229 226 223 217 202 169 112 49 28 100 213 192 43 0 0 0 0 0 0 0 0 0 0 0 0 0 0 0 0 0 0 0 0
0 0 0 0 0 0 0 0 0 0 0 0 0 0 0 0 0 0 0 0 0 215 89 26 81 166 217 229 221 210 205 209 215 220 224 227 229 229 229 227 223 219 213 206 198 190 181 170 160 149 138 126 115 104 93 82 72 63 55 47 41 35 31 28 26 26 26 28 31 36 41 48 55 64 73 83 94 104 116 127 138 150 161 171 181 190 199 207 213 219 223 227 229 229 229 227 224 218 199 161 102 41 32 115 220 181 37 0 0 0 0 0 0 0 0 0 0 0 0 0 0 0 0 0 0 0 0 0
0 0 0 0 0 0 0 0 0 0 0 0 0 0 0 0 0 0 0 0 0 0 229 131 33 47 125 192 224 229 224 219 219 223 226 229 229 229 227 225 221 215 209 202 193 184 174 164 153 142 131 119 108 97 86 76 67 58 50 43 37 32 29 27 26 26 27 30 34 39 45 52 61 70 79 90 101 112 123 134 146 157 167 178 187 196 204 211 217 222 226 228 229 229 228 225 216 193 149 87 33 41 136 227 162 29 0 0 0 0 0 0 0 0 0 0 0 0 0 0 0 0 0 0 0 0 0 0
0 0 0 0 0 0 0 0 0 0 0 0 0 0 0 0 0 0 0 0 0 0 0 223 180 63 27 78 151 202 225 229 228 227 228 229 229 228 226 222 217 211 204 197 188 178 168 157 146 135 123 112 101 90 80 70 61 53 46 39 34 30 27 26 26 27 29 32 37 43 50 58 66 76 86 97 108 119 130 142 153 164 174 184 193 201 209 215 220 225 227 229 229 229 225 212 183 133 69 27 57 163 229 133 26 0 0 0 0 0 0 0 0 0 0 0 0 0 0 0 0 0 0 0 0 0 0 0
0 0 0 0 0 0 0 0 0 0 0 0 0 0 0 0 0 0 0 0 0 0 0 0 0 219 116 33 39 99 161 202 221 228 229 229 229 227 224 219 214 207 200 191 182 172 161 150 139 128 116 105 94 84 74 64 56 48 41 36 31 28 26 26 26 28 31 35 41 47 55 63 72 82 93 104 115 126 138 149 160 171 181 190 199 206 213 219 223 227 229 229 229 223 205 168 110 49 27 85 193 221 97 0 0 0 0 0 0 0 0 0 0 0 0 0 0 0 0 0 0 0 0 0 0 0 0 0
0 0 0 0 0 0 0 0 0 0 0 0 0 0 0 0 0 0 0 0 0 0 0 0 0 0 227 181 75 26 49 105 158 194 213 222 225 224 221 216 210 203 194 185 176 165 154 143 132 120 109 98 87 77 68 59 51 44 38 33 29 27 26 26 27 30 34 39 45 52 60 69 79 89 100 111 122 134 145 156 167 177 187 196 204 211 217 222 226 228 229 228 218 191 144 82 32 39 124 220 194 57 0 0 0 0 0 0 0 0 0 0 0 0 0 0 0 0 0 0 0 0 0 0 0 0 0 0
0 0 0 0 0 0 0 0 0 0 0 0 0 0 0 0 0 0 0 0 0 0 0 0 0 0 0 184 226 147 57 26 50 99 145 178 198 208 212 211 205 197 189 179 169 158 147 136 125 113 102 91 81 71 62 53 46 40 34 30 28 26 26 26 29 32 37 43 49 57 66 75 85 96 107 118 130 141 152 163 174 184 193 201 209 215 220 224 228 229 225 206 169 112 52 26 71 172 229 145 29 0 0 0 0 0 0 0 0 0 0 0 0 0 0 0 0 0 0 0 0 0 0 0 0 0 0 0
0 0 0 0 0 0 0 0 0 0 0 0 0 0 0 0 0 0 0 0 0 0 0 0 0 0 0 0 0 213 215 131 53 26 44 82 122 153 173 185 190 189 183 173 162 151 140 129 117 106 95 84 74 65 56 49 42 36 32 28 26 26 26 28 31 35 40 47 54 63 72 82 92 103 115 126 137 149 160 170 180 190 198 206 213 219 225 229 228 215 184 134 73 29 41 123 215 207 82 0 0 0 0 0 0 0 0 0 0 0 0 0 0 0 0 0 0 0 0 0 0 0 0 0 0 0 0 0
0 0 0 0 0 0 0 0 0 0 0 0 0 0 0 0 0 0 0 0 0 0 0 0 0 0 0 0 0 0 131 222 210 132 60 27 33 59 91 119 139 152 158 159 154 144 133 121 110 99 88 78 68 59 51 44 38 33 29 27 26 26 27 30 33 38 45 52 60 69 78 89 100 111 122 134 145 156 167 177 187 196 204 212 221 228 229 220 193 147 88 38 30 88 186 228 145 32 0 0 0 0 0 0 0 0 0 0 0 0 0 0 0 0 0 0 0 0 0 0 0 0 0 0 0 0 0 0
0 0 0 0 0 0 0 0 0 0 0 0 0 0 0 0 0 0 0 0 0 0 0 0 0 0 0 0 0 0 0 0 141 222 215 150 80 37 26 36 57 78 97 110 118 120 118 112 103 92 81 71 62 54 46 40 35 31 28 26 26 26 29 32 37 42 49 57 66 75 85 96 107 118 130 141 152 163 174 184 194 206 218 227 229 221 195 152 95 43 27 70 161 228 186 65 0 0 0 0 0 0 0 0 0 0 0 0 0 0 0 0 0 0 0 0 0 0 0 0 0 0 0 0 0 0 0 0
0 0 0 0 0 0 0 0 0 0 0 0 0 0 0 0 0 0 0 0 0 0 0 0 0 0 0 0 0 0 0 0 0 0 130 213 226 181 117 64 34 26 30 41 54 65 72 77 77 75 71 64 57 49 42 36 32 28 26 26 26 28 31 35 40 47 54 63 72 82 92 103 115 126 137 149 161 175 190 204 218 227 229 218 191 146 91 42 26 65 150 222 205 95 0 0 0 0 0 0 0 0 0 0 0 0 0 0 0 0 0 0 0 0 0 0 0 0 0 0 0 0 0 0 0 0 0 0
0 0 0 0 0 0 0 0 0 0 0 0 0 0 0 0 0 0 0 0 0 0 0 0 0 0 0 0 0 0 0 0 0 0 0 0 100 187 228 215 169 116 73 45 30 26 27 30 34 37 39 40 39 37 34 31 29 27 26 26 27 30 33 38 45 52 60 69 79 89 101 114 128 143 159 177 194 210 223 229 226 209 177 129 77 35 28 72 153 222 210 110 0 0 0 0 0 0 0 0 0 0 0 0 0 0 0 0 0 0 0 0 0 0 0 0 0 0 0 0 0 0 0 0 0 0 0 0
0 0 0 0 0 0 0 0 0 0 0 0 0 0 0 0 0 0 0 0 0 0 0 0 0 0 0 0 0 0 0 0 0 0 0 0 0 0 57 134 201 229 219 185 145 107 78 57 43 35 30 28 27 26 26 27 27 28 30 32 36 40 46 53 61 70 81 94 108 123 139 157 175 193 209 222 229 227 214 188 147 99 53 27 38 93 173 227 203 105 0 0 0 0 0 0 0 0 0 0 0 0 0 0 0 0 0 0 0 0 0 0 0 0 0 0 0 0 0 0 0 0 0 0 0 0 0 0
0 0 0 0 0 0 0 0 0 0 0 0 0 0 0 0 0 0 0 0 0 0 0 0 0 0 0 0 0 0 0 0 0 0 0 0 0 0 0 0 26 63 129 188 222 229 217 194 168 144 122 105 92 83 77 73 72 72 74 78 83 90 98 108 120 132 147 161 177 192 207 219 227 229 224 208 181 143 99 57 30 30 67 135 203 229 180 82 0 0 0 0 0 0 0 0 0 0 0 0 0 0 0 0 0 0 0 0 0 0 0 0 0 0 0 0 0 0 0 0 0 0 0 0 0 0 0 0
0 0 0 0 0 0 0 0 0 0 0 0 0 0 0 0 0 0 0 0 0 0 0 0 0 0 0 0 0 0 0 0 0 0 0 0 0 0 0 0 0 0 0 26 43 88 139 183 211 226 229 226 218 209 200 193 188 185 184 184 187 192 197 204 211 218 224 228 229 226 218 202 179 148 112 75 43 26 33 69 128 192 228 208 131 0 0 0 0 0 0 0 0 0 0 0 0 0 0 0 0 0 0 0 0 0 0 0 0 0 0 0 0 0 0 0 0 0 0 0 0 0 0 0 0 0 0 0
0 0 0 0 0 0 0 0 0 0 0 0 0 0 0 0 0 0 0 0 0 0 0 0 0 0 0 0 0 0 0 0 0 0 0 0 0 0 0 0 0 0 0 0 0 0 45 26 33 58 90 122 150 172 188 200 208 212 215 216 216 214 210 205 197 186 172 153 132 107 80 55 35 26 32 57 100 155 206 229 208 141 0 0 0 0 0 0 0 0 0 0 0 0 0 0 0 0 0 0 0 0 0 0 0 0 0 0 0 0 0 0 0 0 0 0 0 0 0 0 0 0 0 0 0 0 0 0
0 0 0 0 0 0 0 0 0 0 0 0 0 0 0 0 0 0 0 0 0 0 0 0 0 0 0 0 0 0 0 0 0 0 0 0 0 0 0 0 0 0 0 0 0 0 0 0 0 0 87 54 35 26 26 30 37 43 48 52 53 51 48 43 37 31 27 26 30 41 62 92 131 173 209 229 219 177 0 0 0 0 0 0 0 0 0 0 0 0 0 0 0 0 0 0 0 0 0 0 0 0 0 0 0 0 0 0 0 0 0 0 0 0 0 0 0 0 0 0 0 0 0 0 0 0 0 0
0 0 0 0 0 0 0 0 0 0 0 0 0 0 0 0 0 0 0 0 0 0 0 0 0 0 0 0 0 0 0 0 0 0 0 0 0 0 0 0 0 0 0 0 0 0 0 0 0 0 0 0 0 0 0 0 162 146 134 126 122 122 126 134 145 160 178 196 214 226 229 218 0 0 0 0 0 0 0 0 0 0 0 0 0 0 0 0 0 0 0 0 0 0 0 0 0 0 0 0 0 0 0 0 0 0 0 0 0 0 0 0 0 0 0 0 0 0 0 0 0 0 0 0 0 0 0 0
